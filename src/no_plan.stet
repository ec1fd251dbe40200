// The reasons why an office whose files are valid can have no plan, and their messages.

// Office.new finds the first, and access.stet the rest. People and desks are given by name.
pub type NoPlan =
  | too_few_desks(people: Size, open_desks: Size, has_closed_desks: Bool)
  | fixed_at_closed_desk(person: Text, desk: Text)
  | fixed_at_unsuitable_desk(person: Text, desk: Text, needs: List<Text>)
  | only_closed_desks_suit(person: Text, needs: List<Text>)
  | no_desk_suits(person: Text, needs: List<Text>)
  | too_few_suitable_desks(person: Text)  // Others need all those that suit this person.
  | too_few_moves(needed: Size, clears_closed_desks: Bool)

pub fn NoPlan.message(self) -> Text {
  match self {
    :too_few_desks(people, open_desks, has_closed_desks) => {
      desks = if has_closed_desks { "open desks" } else { "desks" }
      "there are more people ({people}) than {desks} ({open_desks})"
    }
    :fixed_at_closed_desk(person, desk) => "{person} is fixed at {desk}, which is closed"
    :fixed_at_unsuitable_desk(person, desk, needs) =>
      "{person} is fixed at {desk}, which doesn't meet their needs ({listed(needs)})"
    :only_closed_desks_suit(person, needs) =>
      "no open desk meets {person}'s needs ({listed(needs)})"
    :no_desk_suits(person, needs) => "no desk meets {person}'s needs ({listed(needs)})"
    :too_few_suitable_desks(person) =>
      "there are too few suitable desks, and {person} would go without"
    :too_few_moves(needed, clears_closed_desks) => {
      clearing = if clears_closed_desks { "clearing the closed desks and " } else { "" }
      "{clearing}meeting everyone's access needs takes --moves {needed} or more"
    }
  }
}

fn listed(needs: [Text]) -> Text { needs.join("; ") }
