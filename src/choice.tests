// Each pair is a tingle's name and its order, or a jabber and its victim.
pub fn choices_from(orders: [(Text, Order)] = [], jabs: [(Text, Text)] = []) -> Choices {
  var choices = Choices.new()
  for (name, order) in orders { choices.set(name, Choice { order }) }
  for (name, victim) in jabs { choices.set(name, choices.made_by(name).with_jab(victim)) }
  choices
}

test "calling off the jabs at a tingle leaves every order, and the other jabs" {
  var choices = choices_from([("Bo", :move(:up))], jabs: [("Bo", "Ann"), ("Cy", "Bo")])
  choices.call_off_jabs(victim => victim == "Ann")
  expect choices.made_by("Bo") == Choice { order: :move(:up) }
  expect choices.made_by("Cy") == Choice { jab_victim: "Bo" }
  expect choices.made_by("Ann") == no_choice
}
