// Compares the server with the model, over steps that all work on one edition and its parts. Those
// in model_registry.tests seldom get far into any one.
import server/scenarios
import ./helpers { with_server }
import ./model { Entry, Model, Removal, expect_edition }

with scenarios

type Figure = Int where 1 <= it <= 8
type Drop = Int where -1 <= it <= 2  // how many places a cap or a part is asked to lose

type Step =
  | record(Entry, Figure?)
  | destroy(Figure)
  | reinstate(Figure)                   // This counts round the destroyed pieces alone.
  | set_split(run: Drop, proofs: Drop)  // An unsplit edition is taken to have 2 places for proofs.
  | set_cap(Drop, Removal)

type Steps = List<Step> where it.size <= 60

fn Model.take_step(edit self, step: Step) {
  (ann, sam, edition) = (@person(:ann), @person(:sam), copy @editions[0])
  match step {
    :record(:cast, number) =>
      @add_piece(sam, 0, :cast, number else edition.run?.next else 1, "Next.")
    :record(entry, number) => @add_piece(sam, 0, entry, number, "Poured.")
    :destroy(at) => if @pieces.size > 0 { @fail_later(sam, at % @pieces.size, "Cracked.") }
    :reinstate(at) => {
      destroyed = List.filled_by(@pieces.size, i => i).filter(i => @pieces[i].failure is not none)
      if destroyed.size > 0 {
        @reinstate(sam, destroyed[at % destroyed.size], "It was sound.")
      }
    }
    :set_split(run, proofs) => {
      (cap, proof_cap) = (edition.cap - run - proofs, (edition.proofs?.cap else 2) - proofs)
      if cap >= 1 and 0 <= proof_cap <= cap { @set_split(ann, 0, cap, proof_cap) }
    }
    :set_cap(drop, removal) => if edition.cap > drop {
      @set_cap(ann, 0, edition.cap - drop, removal)
    }
  }

  @recount()
  expect_edition(ann.client, @editions[0])
}

test "the server agrees with plain lists about an edition's parts" (is_split: Bool, steps: Steps) {
  set_time_limit(2m)
  with_server(() => {
    var model = Model.new()
    (ann, sam) = (model.person(:ann), model.person(:sam))
    model.add_edition(ann, "Heron", 8, if is_split { 3 } else { none })
    model.add_mold(sam, 0, "Rubber", "rubber")
    for step in steps { model.take_step(step) }
    model.expect_view_of(ann)
  })
}
