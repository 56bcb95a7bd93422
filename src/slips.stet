// The slips of paper that workers leave behind, each saying what one did there, and when.
import ./calendar { Minute }
import ./people { Role }
import ./things { Kind }

pub type Remark = routine | took(Kind) | delivered(Kind) | no_way(Kind)

pub data Slip { author: Role, minute: Minute, remark: Remark }

pub fn Slip.heading(self) -> Text { "{@author.name}, {calendar.clock_face(@minute)}" }

pub fn Slip.wording(self) -> Text { wording(@author, @remark) }

table wording(author: Role, remark: Remark) -> Text {
  :collector | :routine         => "Gate locked, as nobody left a note by it to say otherwise."
  :gardener  | :routine         => "Those brambles want cutting, but I don't prune without a note."
  :clerk     | :routine         => "Egg sandwich. Ducks. Same bench, eleven years running."
  :movers    | :routine         => "Van out: depot, bank steps, No. 6, bandstand. We go by the label."
  :collector | :took(kind)      => "Cleared {kind.title}. If I pass it and it's trash, it goes."
  :gardener  | :took(kind)      => "Found {kind.title} wandering again. He lives in the park."
  :clerk     | :took(:ticket)   => "A claim ticket! I shall see to it at once."
  :clerk     | :took(kind)      => "Released {kind.title} against its ticket."
  :movers    | :took(kind)      => "Picked up {kind.title}, as per label."
  :collector | :delivered(kind) => "Dumped {kind.title}."
  :gardener  | :delivered(_)    => "There, Gerald. Stay."
  :clerk     | :delivered(kind) => "Put out {kind.title} for the movers. Is that a 6, or a 9 upside down?"
  :movers    | :delivered(kind) => "Delivered {kind.title}. Nobody in, as usual."
  _          | :no_way(kind)    => "Sorry we missed you! No way through with {kind.title}. It's at the depot."
}
