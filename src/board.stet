// Everyone's answers to one prompt, as they're grouped once the round has closed.
import ./round { AnswerText, Goal, Question }

// A group is a character's, or holds write-ins, which name nobody in the cast.
pub type Group = character(id: Text) | write_in(id: Text)

// An answer that waits for a ruling has the ids of the characters that it's equally close to.
pub type Place = grouped(Group) | waiting(List<Text>)

pub data Answer { player_id: Text, text: AnswerText, spelling: Text, place: Place }

pub data Board { question: Question, goal: Goal, accepted: List<Group>, answers: List<Answer> }
