// What the tingles have chosen for the coming beat, whether they're people or computer tingles.
import ./leg { Patch, Way }

pub type Order = move(Way) | prickle(Patch)

pub data Choice {
  order: Order? = none,      // With no order, the tingle stays put.
  aims_at: Text? = none,     // The rival that its prickle is meant to drag the hand toward.
  jab_victim: Text? = none,  // The rival that it jabs, as well as its order.
}

pub const no_choice: Choice = Choice {}

// An aim goes with the order that it was given for, but the jab stands.
pub fn Choice.with_order(self, order: Order, take aims_at: Text? = none) -> Choice {
  Choice { order, aims_at, jab_victim: @jab_victim }
}

pub fn Choice.with_jab(self, take jab_victim: Text?) -> Choice { Choice { ..self, jab_victim } }

// Each tingle's choice, by its name.
pub type Choices { by_name: Map<Text, Choice> = Map() }

pub fn Choices.new() -> Choices { Choices {} }

pub fn Choices.made_by(self, name: Str) -> read Choice { @by_name.get(name) else no_choice }

pub fn Choices.order_of(self, name: Str) -> Order? { @made_by(name).order }

pub fn Choices.set(edit self, name: Str, take choice: Choice) { @by_name[name] = choice }

pub fn Choices.forget(edit self, name: Str) { @by_name.swap_remove(name) }

// Takes back every jab whose victim is gone.
pub fn Choices.call_off_jabs(edit self, is_gone: fn(Str) -> Bool) {
  claim every name: Text {
    earlier = (old self).made_by(name)
    is_off = earlier.jab_victim is some(victim) and is_gone(victim)
    @made_by(name) == if is_off { Choice { ..earlier, jab_victim: none } } else { earlier }
  }

  for _, edit choice in @by_name {
    if choice.jab_victim is some(victim) and is_gone(victim) { choice.jab_victim = none }
  }
}
