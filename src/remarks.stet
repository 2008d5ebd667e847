// What the clerk finds to say about a rivet that changes nothing. A remark has to be true whichever
// tales have happened, and mustn't start one.
import ./cast { Premises, Target, Vendor }
import ./citing
import ./history { EntryId, History }
import ./prose
import ./street { Landing }

// He never makes the same remark twice. When he runs out, he compares the rivet with an earlier
// one.
pub fn on(history: History, id: EntryId, landing: Landing, seed: Int) -> Text {
  stock = remarks(landing.target)
  used = history.idle_landings(id).count(earlier => earlier.target == landing.target)
  if used >= stock.size { return comparison(history, id, landing) }
  stock[(seed.floor_mod(stock.size) + used) % stock.size]
}

fn comparison(history: History, id: EntryId, landing: Landing) -> Text {
  east = landing.drop.east()
  nearest = history.landings()
      .filter(other => other.target is not :saucepan)  // That one left no mark.
      .filter(
        other => other.drop.number < landing.drop.number and other.drop.lane == landing.drop.lane
      )
      .min_by(other => (other.drop.east() - east).abs())
    else return "Nothing came of it. I waited."
  gap = (nearest.drop.east() - east).abs()
  distance = if gap == 0 {
    "On the very mark of"
  } else {
    "{prose.capitalized(prose.counted(gap, "foot", "feet"))} from the mark of"
  }

  sighs: [Str; 5] = [
    "Nothing came of it. I waited.",
    "No consequences as yet.",
    "I do not say that it means anything.",
    "Nobody looked round.",
    "I have left a space, in case.",
  ]

  "{distance} {citing.citation_in(id, nearest.drop)}. {sighs[id % sighs.size]}"
}

fn remarks(target: Target) -> List<Text> {
  match target {
    :vendor(vendor) => at_pitch(vendor)
    :premises(premises) => at_premises(premises)
    :saucepan => []
    :bare_curb => [
      "A man lit his cigar at it, thanked it, and walked on.",
      "It rolled along the gutter to the drain, thought better of it, and stopped.",
      "A dog went up to it, and has learned something, but I cannot show that he has used it.",
      "Struck the hydrant. I watched the hydrant for some time.",
      "Two boys stood over it until it was cool enough to fight about.",
      "It landed in square five of a hopscotch, and was ruled in.",
      "A lady told it that it ought to be ashamed.",
      "It stood on its head on the curbstone for a full second. I was the only one who saw.",
      "A cat that had been sitting there a moment before is pretending that it had an appointment.",
      "Patrolman Geary took its particulars. They do not agree with mine, and mine are right.",
    ]
    :roadway => [
      "Went into the paving like a currant into a bun. It is the city's now.",
      "Fell in an empty coal truck and was taken to Brooklyn. I have written.",
      "A taxicab went round it, and added the distance to the fare.",
      "Rang on a manhole cover. Somebody underneath said, \"Come in.\"",
      "The street sweeper has swept on both sides of it. He says that it is not his kind of thing.",
      "Bounced four times, each a little less than half the last. It is a pleasure to see it done properly.",
      "Lodged in the car track, and was pressed by the crosstown car into a sort of medal.",
      "Eleven pigeons went up and eleven came down. I like to be sure.",
    ]
    :river => [
      "Into the river, with a short remark. I have noted the state of the tide.",
      "Into the river. I hired a boat and a magnet, and have recovered it, and a stove.",
      "Fell on a barge of gravel bound for Albany. It is the farthest that any of us has been.",
      "Into the river. A man who has fished there for six years without a bite says that it was a bass.",
    ]
    :railway => [
      "Into the railway cut, and an open car of the westbound freight. I have wired ahead to Buffalo.",
      "Into the tender of a switch engine. It will have been heated twice, but I count it once.",
      "Down among the tracks, where there are a great many other people's rivets. I knew it at once.",
      "Rode off on the roof of the milk train. The railroad wishes to charge for it.",
    ]
  }
}

// A wary vendor always moves, so there's nothing idle to say.
fn at_pitch(vendor: Vendor) -> List<Text> {
  match vendor {
    :chestnuts => [
      "It came to rest among Mrs. Bassi's chestnuts, and was very nearly sold.",
      "Mrs. Bassi picked it up in her tongs, looked it over, and said that she had seen better.",
      "Mrs. Bassi has put it under the short leg of her cart.",
    ]
    :umbrellas => [
      "Into Mr. Zeller's box of odd handles. He has offered me a cent for it.",
      "Mr. Zeller put out his hand, palm up, and said that he thought it would pass over.",
      "It missed Mr. Zeller's stock entirely. He seemed slighted.",
    ]
    :sermons => [
      "Split the soapbox, from which Brother Lemuel had just stepped down. He said, \"As I was saying.\"",
      "Fell in Brother Lemuel's collection plate. He blessed the giver.",
      "Brother Lemuel was asking for a sign, and asked it to wait until he had finished.",
    ]
    :papers => [
      "Dot Feeney is using it to hold down her papers, and has asked if they come any larger.",
      "Dot Feeney has offered to tell me where it went for a nickel. I paid. It was behind her.",
      "Dot Feeney shouted \"Extra!\", which it is not. It is one of the regular number.",
    ]
    :ice => [
      "Into the ice wagon. It sank through a hundredweight block, and we all watched it go down.",
      "Into Senator's bucket. He waited, and had it warm.",
      "It has made a hole through Mr. Dooley's best block, and he means to charge for the hole.",
    ]
    :flowers | :knives | :fortunes | :cornet => []
  }
}

fn at_premises(premises: Premises) -> List<Text> {
  match premises {
    :laundry => [
      "Into the copper. It has been returned to me starched.",
      "It slid the length of a damp sheet, and is said to have done it as well as the girl.",
    ]
    :bakery => [
      "Into the flour bin. Mr. Gruber came out white, and stood, and went in again.",
      "On a tray of buns. I bought the tray, to be certain which.",
    ]
    :pawnshop => [
      "Mr. Thrale put his glass to his eye, and said that the most he could do was four cents.",
      "Through the transom and into the till. Mr. Thrale rang up No Sale.",
    ]
    :music_rooms => [
      "On the sill, during a child's scales. It is the first time that she has got to the top so fast.",
      "Struck the railings of the music rooms. Miss Aldine called down that it was flat.",
    ]
    :barber => [
      "Among the hot towels. The customer said that that was more like it.",
      "Mr. Costa saw it fall, and is already telling it as having happened to him in Palermo.",
    ]
    :bank => [
      "Down the night deposit chute. I cannot get it out without a passbook.",
      "It chipped the nose of Thrift, over the door. Industry was not touched.",
    ]
    :bird_shop => [
      "On the bird shop step. The tortoise, who was on the step, is expected to react shortly.",
      "Into a sack of millet, some of which popped. The finches think it a great advance.",
    ]
    :chapel => [
      "Through the notice board, removing the text for Sunday. The Reverend Pym will speak on that.",
      "Rolled down the chapel roof and into the poor box, doubling the weight of the week's takings.",
    ]
    :clockmaker => [
      "Set off every cuckoo in the shop. Mr. Abend makes it two hundred and six o'clock.",
      "Mr. Abend timed it too, and we differ by a hundredth. We have agreed not to discuss it.",
    ]
    :lunchroom => [
      "Into a rice pudding. The customer ate round it, as he does the raisins.",
      "On the griddle. Mrs. Odom turned it once, from habit.",
    ]
    :saddlery => [
      "On the saddlery roof. It brought down a smell of horses that must have been up there for years.",
      "It has knocked the second D out of SADDLERY. It is understood just as well.",
    ]
    :hobbs_lot => [
      "In Hobb's lot. I was forty minutes finding it, and found Hobb's spectacles first.",
      "Took the top off a fence post at Hobb's lot. Nobody has seen Hobb since 1909, so I apologized to the post.",
    ]
    :hoarding => [
      "Struck the hoarding on the words POST NO BILLS, and supplied the period.",
      "Into our own sand pile. It has hardly been away.",
      "Fell in a keg of new rivets. I had to go through the keg, or it would have been counted twice.",
    ]
    :gate => [
      "It came down just inside the gate, and rolled out, without a pass.",
      "Struck the sign that says DANGER OVERHEAD, from above.",
      "On the time clock, which has it as going off duty.",
    ]
    :hut => [
      "On my own roof. I was out, looking for it.",
      "Rolled in at my door and stopped by the desk. If only they would all report.",
      "It has scorched the margin of this page. See margin.",
    ]
  }
}
