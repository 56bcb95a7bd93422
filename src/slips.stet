// The slips of paper that workers leave behind, each saying what one did there, and when.
import ./calendar { Minute }
import ./people { Role }
import ./things { Kind }
import ./tile { Note }

pub type Remark =
  | routine
  | took(Kind)
  | delivered(Kind)
  | no_way(Kind)
  | followed_arrow
  | pruned
  | wedged
  | puzzled
  | declined(Note)
  | unread  // Only on her map, for a slip that she has seen from too far away.

pub data Slip { author: Role, minute: Minute, remark: Remark }

pub fn Slip.heading(self) -> Text { "{@author.name}, {calendar.clock_face(@minute)}" }

// From a distance, the heading is all that she can make out.
pub fn Slip.has_same_heading(self, other: Slip) -> Bool {
  @author == other.author and @minute == other.minute
}

pub fn Slip.unread(self) -> Slip { Slip { ..self, remark: :unread } }

// Whether two slips on her maps have the same heading, and she has read different words on them.
pub fn Slip.is_rewording_of(self, other: Slip) -> Bool {
  @has_same_heading(other)
    and @remark is not :unread
    and other.remark is not :unread
    and @remark != other.remark
}

pub fn Slip.wording(self) -> Text { wording(@author, @remark) }

table wording(author: Role, remark: Remark) -> Text {
  :collector | :routine          => "Want something back from the dump? Leave a note by the gate."
  :gardener  | :routine          => "Hedge checked. I cut brambles too, but only if a note asks."
  :clerk     | :routine          => "Egg sandwich. Ducks. Same bench, eleven years running."
  :movers    | :routine          => "Van out: depot, bank steps, No. 6, bandstand. We go by the label."
  :collector | :took(kind)       => "Cleared {kind.title}. If I pass it and it's trash, it goes."
  :gardener  | :took(kind)       => "Found {kind.title} wandering again. He lives in the park."
  :clerk     | :took(:ticket)    => "A claim ticket! I shall see to it at once."
  :clerk     | :took(kind)       => "Released {kind.title} against its ticket."
  :movers    | :took(kind)       => "Picked up {kind.title}, as per label."
  :collector | :delivered(kind)  => "Dumped {kind.title}."
  :gardener  | :delivered(_)     => "There, Gerald. Stay."
  :clerk     | :delivered(kind)  => "Put out {kind.title} for the movers. Is that a 6, or a 9 upside down?"
  :movers    | :delivered(kind)  => "Delivered {kind.title}. Nobody in, as usual."
  _          | :no_way(kind)     => "Sorry we missed you! No way through with {kind.title}. It's at the depot."
  :collector | :followed_arrow   => "Followed your arrow. Dead end. Thanks for that."
  :gardener  | :followed_arrow   => "Followed the arrow as far as I could. Nice walk."
  :clerk     | :followed_arrow   => "Proceeded as directed, until prevented."
  :movers    | :followed_arrow   => "Arrow said this way. This is as far as this way goes."
  _          | :pruned           => "Brambles cut, as asked. They won't be back."
  _          | :wedged           => "Wedged it open for you. Mind the rats."
  :gardener  | :puzzled          => "Prune what? There are no brambles right beside this note."
  _          | :puzzled          => "I only wedge my own gate, and only if the note's beside it."
  _          | :declined(:prune) => "Pruning? That's the gardener's job."
  _          | :declined(_)      => "No wedges here. Only the trash collector carries those."
  _          | :unread           => "It's too far away to read."
}
