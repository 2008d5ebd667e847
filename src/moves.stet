// The clerk's words for a vendor's change of pitch.
import ./cast { Vendor }
import ./history { EntryId, History, Move }
import ./street { Street }

const grumbles: [Str; 5] = [
  "with some remarks",
  "in three trips",
  "by way of my hut, to tell me whose fault it is",
  "saying that the light is better there anyway",
  "with great dignity and a loose wheel",
]

pub fn describe(street: Street, history: History, id: EntryId, move: Move) -> Text {
  name = move.vendor.title
  to = street.fronts[move.to].title
  from = street.fronts[move.from else return "{name} now has the pitch by {to}."].title
  plainly = "{name} has left the pitch by {from} for one by {to}."
  match move.motive {
    :design => return plainly
    :making_do => return "But Mrs. Bassi is there, and will not be shifted. {name} makes do with the curb by {to}."
    :eviction =>
      return "This turns out {name}, who has gone along to {to}, {grumbles[id % grumbles.size]}."
    :fright | :hope => {}
  }

  times_before = history.entries[..id].count(entry => {
    entry.event is :moved(other) and other.vendor == move.vendor and other.motive == move.motive
  })

  reason = reasons(move.vendor).get(times_before) else return plainly
  "{reason} (Pitch removed from {from} to {to}.)"
}

// Why each vendor moves of his own accord, in the order that the clerk hears it.
fn reasons(vendor: Vendor) -> List<Text> {
  match vendor {
    :chestnuts => []
    :umbrellas => [
      "Mr. Zeller observed that everyone near the spot looked up and wished for something over their heads. He has gone where the demand is.",
      "Mr. Zeller paced off the scorch mark, nodded, and went back for his stock.",
      "Mr. Zeller says that a man in his line must follow the weather, whatever it is made of.",
      "Mr. Zeller has moved again. He now keeps his stock packed, to save time.",
    ]
    :flowers => [
      "It stood in one of Miss Roy's buckets and boiled the carnations. She asked me where the fewest had fallen, and I was glad to be asked.",
      "Miss Roy looked at the rivet, and at me, and began picking up her buckets.",
      "Miss Roy, whose ferns it cooked, says that she was given to understand this part of the street was safe. I said that it had been.",
      "Miss Roy did not trouble to look round. She has had wheels put on the buckets.",
    ]
    :sermons => [
      "Brother Lemuel, who has been promising fire from heaven for eleven years, hurried to stand beside some.",
      "Brother Lemuel feels that this one was meant for him, and that he was late.",
      "Brother Lemuel has taken the scorch mark as his text, and his soapbox to the scorch mark.",
      "Brother Lemuel was called to the spot. He says that it was not by my whistle.",
    ]
    :knives => [
      "It struck Mr. Janko's grindstone and threw more sparks than he does. He will not work beside competition.",
      "Mr. Janko left the old country to get away from this sort of thing, and knows how it is done.",
      "Mr. Janko finished the scissors he was on, out of pride, and then left at a run.",
      "Mr. Janko said one word, which I have not been able to find, and took up his barrow.",
    ]
    :fortunes => [
      "It burned a hole in Madame Orsolya's tablecloth. She had foreseen this, and had been meaning to move.",
      "Madame Orsolya turned up the Tower three times running, and says that she can take a hint.",
      "Madame Orsolya sees a short journey in her future, with a folding table.",
      "Madame Orsolya has consulted the spirits, and afterward, privately, my figures.",
    ]
    :cornet => [
      "It fell in the hat that Mr. Lindqvist puts out, and was the largest thing he had been given all week. He took it as criticism.",
      "It arrived on the beat, which unnerved Mr. Lindqvist, who never has.",
      "Mr. Lindqvist says that he has played through cabbages but there is a limit.",
      "Mr. Lindqvist marched off playing, so that it should look like a parade.",
    ]
    :papers => [
      "Dot Feeney, who is twelve, saw that a crowd had gathered with nothing to read.",
      "Dot Feeney was on the spot before it had stopped rolling. She says that news is where you stand.",
      "Dot Feeney holds that they never fall twice in one place. I showed her the figures, and she sold me a paper.",
      "Dot Feeney has followed the crowd, or got there first and let it form round her.",
    ]
    :ice => [
      "Senator, who is Mr. Dooley's horse, found the pavement warm there and declines to stand anywhere else. The ice wagon goes with him.",
      "Senator has found another warm place. Mr. Dooley says that it was his own idea.",
      "Senator now sets off at the sound of my whistle, and Mr. Dooley follows on foot with the tongs.",
      "Senator walked over, smelled it, and went to sleep.",
    ]
  }
}
