// What comes of people being moved next to each other. No rivet aims at these: they happen only if
// the moves should fall out so.
import ../tale { Tale }

pub const tales: List<Tale> = [
  Tale {
    turn: :roses_and_shears,
    needs: [:beside(:flowers, :knives)],
    title: "Mr. Janko's sharpening Miss Roy's shears",
    text: """
      Miss Roy and Mr. Janko now find themselves neighbors, and agree about rivets. He has sharpened
      her shears for nothing. He has a carnation in his cap and does not appear to know how to stand.
      """,
  },
  Tale {
    turn: :shears_worn_out,
    needs: [:after(:roses_and_shears, 20)],
    effects: [:becomes(:vendor(:knives), "knife grinder, and spoken for")],
    title: "Mr. Janko's proposal",
    text: """
      Mr. Janko has called to sharpen Miss Roy's shears so often that there is nothing left of them
      but the handles, and he has had to say what he really came about.
      """,
  },
  Tale {
    turn: :cold_storage,
    needs: [:beside(:flowers, :ice)],
    title: "the arrangement about the violets",
    text: """
      Miss Roy, now next to the ice wagon, finds that violets keep a week on it. Senator finds that
      they do not. Terms have been reached at one bunch a day.
      """,
  },
  Tale {
    turn: :fire_and_ice,
    needs: [:beside(:chestnuts, :ice)],
    title: "the war of the stove and the ice wagon",
    text: """
      The ice wagon now stands next to the chestnut stove. Mr. Dooley says that she is melting his
      stock, and Mrs. Bassi that he is chilling hers. I was asked to measure, and both are right.
      """,
  },
  Tale {
    turn: :chestnut_ice,
    needs: [:after(:fire_and_ice, 12)],
    effects: [:becomes(:vendor(:ice), "partner in Bassi & Dooley, Ices")],
    title: "the invention of chestnut ice cream",
    text: """
      In the course of hostilities a pan of Mrs. Bassi's chestnuts was thrown into Mr. Dooley's wagon,
      where somebody had left the cream. They are calling it a Marl Street Sundae, and going halves.
      """,
  },
  Tale {
    turn: :horse_waltzes,
    needs: [:beside(:cornet, :ice)],
    effects: [:becomes(:vendor(:ice), "iceman, with performing horse")],
    title: "Senator's waltz",
    text: """
      Senator, finding himself next to the cornet, lifted one foot, then another, and waltzed,
      with the wagon. Mr. Dooley was told when he bought him that he had been with a dairy.
      """,
  },
  Tale {
    turn: :musical_saw,
    needs: [:beside(:cornet, :knives)],
    title: "the duets for cornet and saw",
    text: """
      Mr. Janko was setting a saw next to Mr. Lindqvist, and found that he was playing the alto. They
      now give two recitals daily. People pay on the way past, at some speed.
      """,
  },
  Tale {
    turn: :rival_prophets,
    needs: [:beside(:sermons, :fortunes), :unless(:world_continues)],
    title: "the division of the future",
    text: """
      Brother Lemuel has been telling people that they have no future, next to where Madame Orsolya is
      trying to sell them one. They have come to terms. She is to have everything up to a week from
      Friday, and he the rest.
      """,
  },
  Tale {
    turn: :rain_on_commission,
    needs: [:beside(:sermons, :umbrellas)],
    title: "the preaching of the Flood on commission",
    text: """
      Since he has stood next to the umbrellas, Brother Lemuel has dwelt much more on the Flood. I am
      told that he gets five per cent.
      """,
  },
  Tale {
    turn: :tomorrows_paper,
    needs: [:beside(:papers, :fortunes)],
    title: "Madame Orsolya's run of accuracy",
    text: """
      Madame Orsolya's table is now next to Dot Feeney, who gets the papers twenty minutes before
      anyone else. Madame Orsolya has begun to foresee the hockey scores. Dot has a new coat.
      """,
  },
  Tale {
    turn: :crying_lessons,
    needs: [:beside(:papers, :sermons)],
    title: "Dot Feeney's lessons in elocution",
    text: """
      Dot Feeney has been picking up Brother Lemuel's manner, and he hers. She now cries "Woe! Woe!
      Late edition!" and he was heard to say that we might read all about it.
      """,
  },
  Tale {
    turn: :warm_hands,
    needs: [:beside(:chestnuts, :cornet), :frost],
    title: "the thawing of the cornet",
    text: """
      Mr. Lindqvist, being next to the stove, has warm fingers in spite of the frost, and it turns
      out that the tune has a fast part.
      """,
  },
  Tale {
    turn: :paper_cones,
    needs: [:beside(:chestnuts, :papers)],
    title: "the chestnut edition",
    text: """
      Mrs. Bassi, being next door, now takes Dot Feeney's unsold papers for cones. Customers who get
      half of a murder come back for another bag.
      """,
  },
  Tale {
    turn: :sword_sticks,
    needs: [:beside(:umbrellas, :knives)],
    title: "the confusion of the ferrules",
    text: """
      Mr. Zeller and Mr. Janko are now so close that their work gets mixed. Nine umbrellas have been
      sharpened. The park keeper has ordered a dozen, for leaves.
      """,
  },
  Tale {
    turn: :sharp_razor,
    needs: [:at_door(:knives, :barber)],
    title: "the sharpening of Mr. Costa's razor",
    text: """
      Having a grinder at his door, Mr. Costa has had the razor done. A shave now takes four minutes
      instead of twenty, and nobody has heard the end of one of his stories since.
      """,
  },
  Tale {
    turn: :chestnut_bread,
    needs: [:at_door(:chestnuts, :bakery)],
    title: "the chestnut loaf",
    text: """
      The smell of Mrs. Bassi's cart has been getting into Mr. Gruber's bread. He complained until
      people started asking for it, and now goes out in the mornings and fans it in.
      """,
  },
  Tale {
    turn: :bank_run,
    needs: [:at_door(:fortunes, :bank)],
    title: "the run on the savings bank",
    text: """
      The line for Madame Orsolya now goes past the door of the savings bank, and was taken for a run.
      By noon it was one. Those who got their money out had their fortunes told with it, and were
      advised to put it in a bank.
      """,
  },
  Tale {
    turn: :daily_rose,
    needs: [:after(:collars, 4), :at_door(:flowers, :bank)],
    title: "Mr. Whitlock's buying a rose",
    text: """
      With flowers now at his very door, Mr. Whitlock has bought a rose, after asking the price on
      three successive days. He sent it to the laundry with his shirts. It came back pressed.
      """,
    text_if_unmoved: """
      Mr. Whitlock has noticed that there are flowers at his very door, and has bought a rose, after
      asking the price on three successive days. He sent it to the laundry with his shirts. It came
      back pressed.
      """,
  },
  Tale {
    turn: :chapel_flowers,
    needs: [:at_door(:flowers, :chapel)],
    title: "the filling of the chapel",
    text: """
      With Miss Roy's buckets so near the chapel steps, passers-by suppose that there is a wedding and
      go in to see. The Reverend Pym has had his largest congregations since the war, and locks the
      door.
      """,
  },
  Tale {
    turn: :canaries,
    needs: [:at_door(:cornet, :bird_shop)],
    title: "the corruption of the canaries",
    text: """
      Mr. Lindqvist is now within earshot of the bird shop, and thirty canaries have got his tune, with
      the mistake. Mr. Novak has marked them down.
      """,
  },
  Tale {
    turn: :clean_living,
    needs: [:at_door(:sermons, :laundry)],
    title: "the washing of Brother Lemuel",
    text: """
      Brother Lemuel, preaching near the laundry, said that all should be washed white, and was taken
      up on it. He is about fifteen years younger than we thought.
      """,
  },
  Tale {
    turn: :horse_served,
    needs: [:at_door(:ice, :lunchroom)],
    title: "Senator's account at the lunchroom",
    text: """
      From where the wagon now stands, Senator can get his head in at the lunchroom hatch. He has a
      doughnut at ten. Mrs. Odom says that he is the only one who does not complain of the coffee.
      """,
  },
]
