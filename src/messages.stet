// What a run has to say on standard error. Printing stops every task while nobody is reading, so
// the lines are held until the run has done its work and let go of the case folder.
pub shared port Messages = Held { add, lines }

default Messages = Held {}

pub type Held { held: List<Text> = [] }

pub fn Held.add(edit self, take line: Text) { @held.push(line) }
pub fn Held.lines(self) -> List<Text> { @held }
