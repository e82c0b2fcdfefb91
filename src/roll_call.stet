// Who was there at the last bulletin, so that the next one can say who has come and gone.
import ./bot { Bot }
import ./bulletin
import ./race { Race }

pub type RollCall {
  people: List<Text>,
  bots: List<Bot>,             // The computer tingles that were racing.
  made_way: Set<Bot> = Set(),  // Those of them that have made way since, even if they're back.
}

pub fn RollCall.new(take people: List<Text>, take bots: List<Bot>) -> RollCall {
  RollCall { people, bots }
}

// Call this whenever a computer tingle may have made way, since it could be back by the bulletin.
pub fn RollCall.note_who_made_way(edit self, race: Race) {
  @made_way.extend(@bots.filter(bot => not race.has_entrant(bot.title)))
}

// The lines that open a bulletin, given the people who are here now.
pub fn RollCall.news(self, people: [Text]) -> List<Text> {
  displaced = @bots.filter(bot => @made_way.has(bot))
  bulletin.comings_and_goings(@people, people)
    + bulletin.making_way(displaced.map(bot => bot.title))
}
