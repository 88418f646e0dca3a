// What the service works out from the readings. None of it is stored, so it always follows the
// latest corrections.
import error
import server/db { Tx }
import server/http
import server/verbs { Verbs }
import ./access { Person }
import ./readings
import ./volume_index { VolumeIndex }

pub fn add_routes(edit router: http.Router<Text>) {
  router.query("GET /readings/:id/volume-index", show_volume_index)
}

fn show_volume_index(_: Person, edit tx: Tx, id: Int) -> VolumeIndex {
  settled = readings.find(edit tx, id)
  if not volume_index.has_index(settled) {
    fail error.new(
      422,
      "Only a 30-minute settled volume that isn't void has an index.",
      code: "has_no_index",
    )
  }

  index = volume_index.of_reading(settled, readings.of_day(edit tx, settled.day))
  if index.refused is some(refusal) { fail error.new(422, refusal.sentence, code: "{refusal}") }
  index
}
