// Where a rivet changes the way that people walk, the vendors follow the trade, or flee the noise.
import ../tale { Tale }

pub const tales: List<Tale> = [
  Tale {
    turn: :meeting_the_bus,
    needs: [:after(:sightseers, 3)],
    effects: [:moves(:fortunes, :outside(:hut))],
    title: "Madame Orsolya's meeting the bus",
    text: """
      Madame Orsolya has seen that the sightseers are set down at my door. She tells each of them that
      he has come from a distance and will shortly go on a journey, and has not been wrong yet.
      """,
  },
  Tale {
    turn: :bread_line_sermon,
    needs: [:after(:rivet_rolls, 5)],
    effects: [:moves(:sermons, :outside(:bakery))],
    title: "the preaching to the bakery line",
    text: """
      Brother Lemuel has discovered in the line for Mr. Gruber's rolls what he has always wanted, a
      congregation that cannot leave without losing its place.
      """,
  },
  Tale {
    turn: :bread_knives,
    needs: [:after(:rivet_rolls, 16)],
    effects: [:moves(:knives, :outside(:bakery))],
    title: "the blunting of the bread knives",
    text: """
      Some of Mr. Gruber's rolls have been going out with the bolt still in. Mr. Janko has never had so
      many bread knives to do, and thinks it simplest to wait at the door.
      """,
    text_if_unmoved: """
      Some of Mr. Gruber's rolls have been going out with the bolt still in. Mr. Janko has never had
      so many bread knives to do, and has not had to stir a step for them.
      """,
  },
  Tale {
    turn: :parrot_mimics,
    needs: [:after(:false_alarm, 5), :unless(:parrot_hired)],
    effects: [:moves(:ice, :outside(:bird_shop))],
    title: "the parrot's command of the ice wagon",
    text: """
      The parrot, having found his vocation, has added "Giddap" and "Whoa" in the voice of Mr. Dooley.
      He has fetched Senator along the curb, and likes to keep him where he can see him.
      """,
    text_if_unmoved: """
      The parrot, having found his vocation, has added "Giddap" and "Whoa" in the voice of
      Mr. Dooley. Senator is within call as it is, so it has been mostly "Whoa".
      """,
  },
  Tale {
    turn: :borrowers,
    needs: [:after(:loan_granted, 4)],
    effects: [:moves(:flowers, :outside(:bank))],
    title: "the flowers for Mr. Whitlock",
    text: """
      Word has got round that Mr. Whitlock can be approached by way of the tender feelings. Applicants
      now wear a buttonhole, and Miss Roy has gone to supply them on the steps.
      """,
    text_if_unmoved: """
      Word has got round that Mr. Whitlock can be approached by way of the tender feelings.
      Applicants now wear a buttonhole, and Miss Roy is able to supply them without shifting a
      bucket.
      """,
  },
  Tale {
    turn: :under_the_clock,
    needs: [:after(:true_time, 12)],
    effects: [:moves(:flowers, :outside(:clockmaker))],
    title: "the custom of meeting under the clock",
    text: """
      Young men have begun arranging to meet young women under Mr. Abend's clock. As it is now possible
      to prove that they are late, there is an opening there for a florist.
      """,
    text_if_unmoved: """
      Young men have begun arranging to meet young women under Mr. Abend's clock. As it is now
      possible to prove that they are late, Miss Roy does very well where she is.
      """,
  },
  Tale {
    turn: :serenades,
    needs: [:after(:under_the_clock, 9)],
    effects: [:moves(:cornet, :outside(:clockmaker))],
    title: "the serenading of the couples",
    text: """
      Mr. Lindqvist has found that a couple under a clock will give a dime to be played to, and a
      quarter if he then stops.
      """,
  },
  Tale {
    turn: :lamplight_readings,
    needs: [:after(:lamps_mended, 3)],
    effects: [:moves(:fortunes, :outside(:barber))],
    title: "Madame Orsolya's evening hours",
    text: """
      The best of the mended lamps is the barber's, and Madame Orsolya has claimed it. She says that she
      had no idea how much detail there was in a hand.
      """,
    text_if_unmoved: """
      The best of the mended lamps is the barber's, and it reaches Madame Orsolya where she sits.
      She says that she had no idea how much detail there was in a hand.
      """,
  },
  Tale {
    turn: :lost_property,
    needs: [:after(:introductions, 5)],
    effects: [:moves(:umbrellas, :outside(:laundry))],
    title: "the exchange of odd socks",
    text: """
      There remain two hundred odd socks from the fall of the washing. Mr. Zeller, who understands
      things that people leave behind, is to hold them at the laundry door and arrange matches.
      """,
    text_if_unmoved: """
      There remain two hundred odd socks from the fall of the washing. Mr. Zeller, who understands
      things that people leave behind, is to hold them among his umbrellas and arrange matches.
      """,
  },
  Tale {
    turn: :cooling_the_soup,
    needs: [:after(:soup_boiled, 15)],
    effects: [:moves(:ice, :outside(:lunchroom))],
    title: "the demand for ice at the lunchroom",
    text: """
      Mrs. Odom's old customers, who were used to the soup as it was, have been asking for a piece of
      ice in it. Mr. Dooley is to be in attendance.
      """,
    text_if_unmoved: """
      Mrs. Odom's old customers, who were used to the soup as it was, have been asking for a piece
      of ice in it. Mr. Dooley can oblige them from where he stands.
      """,
  },
  Tale {
    turn: :rivet_futures,
    needs: [:after(:certificates, 12)],
    effects: [:moves(:papers, :outside(:pawnshop))],
    title: "the publishing of rivet prices",
    text: """
      Collectors now gather at the pawnshop, and deal in rivets that have not fallen yet. I think
      this unsound. Dot Feeney has gone to cry the closing prices.
      """,
    text_if_unmoved: """
      Collectors now gather at the pawnshop, and deal in rivets that have not fallen yet. I think
      this unsound. Dot Feeney, who can hear them from her pitch, cries the closing prices.
      """,
  },
]
