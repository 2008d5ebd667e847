// The old saddlery and Hobb's lot, and the vendors who come to want them. Each goes to whoever is
// ready first.
import ../tale { Tale }

pub const tales: List<Tale> = [
  Tale {
    turn: :saddlery_opened,
    cue: :strike(:premises(:saddlery)),
    effects: [:becomes(:premises(:saddlery), "aired, and to let")],
    title: "the opening of the old saddlery",
    text: """
      The old saddlery has been shut since 1919, because the two Misses Crane each believe that the
      other has the key. The rivet took the padlock off as clean as a cheese wire. Both ladies have
      been to look, separately, and there are now two cards in the window saying To Let.
      """,
  },
  Tale {
    turn: :umbrella_holed,
    cue: :strike(:vendor(:umbrellas)),
    title: "the hole in Mr. Zeller's best umbrella",
    text: """
      It went through the umbrella that Mr. Zeller keeps open as an advertisement, and through the
      words PROOF AGAINST ANYTHING. He stood a long while looking at the sky through the hole. I
      have seen that look on engineers.
      """,
  },
  Tale {
    turn: :tin_umbrella,
    needs: [:after(:umbrella_holed, 5)],
    effects: [:becomes(:vendor(:umbrellas), "inventor of the tin umbrella")],
    title: "the tin umbrella",
    text: """
      Mr. Zeller has answered <rivet> with an umbrella made of roofing tin. It weighs nineteen
      pounds and does not close.
      """,
  },
  Tale {
    turn: :tin_proved,
    cue: :strike(:vendor(:umbrellas)),
    needs: [:after(:tin_umbrella, 0)],
    title: "the proving of the tin umbrella",
    text: """
      Square on the tin umbrella, which was standing on its own. It rang like a dinner gong and was
      not even dented. Mr. Zeller has asked me for the height and the seconds in writing.
      """,
  },
  Tale {
    turn: :tin_fashion,
    needs: [:after(:tin_umbrella, 13)],
    title: "the fashion for tin umbrellas",
    text: """
      Counted fourteen tin umbrellas between eight and nine. The people of this street are
      developing a very fine right arm.
      """,
  },
  Tale {
    turn: :tin_works,
    needs: [:after(:tin_fashion, 9), :after(:saddlery_opened, 3)],
    effects: [
      :takes(:umbrellas, :saddlery),
      :becomes(:vendor(:umbrellas), "manufacturer, employing four"),
      :becomes(:premises(:saddlery), "the Zeller Armored Umbrella Works"),
    ],
    title: "the Armored Umbrella Works",
    text: """
      Mr. Zeller has left the curb and taken the old saddlery, paying half the rent to each Miss
      Crane. He has four hands at work, and came to ask me how the seams ought to be fastened. I
      said that there was only one way.
      """,
  },
  Tale {
    turn: :tin_arcade,
    needs: [:after(:tin_fashion, 9), :unless(:tin_works), :let_to_another(:saddlery)],
    effects: [:becomes(:vendor(:umbrellas), "proprietor of the Tin Arcade")],
    title: "the Tin Arcade",
    text: """
      Mr. Zeller went with his savings to take the old saddlery, and found it gone. He has bolted
      his whole stock together overhead instead, and charges a cent to stand under it.
      """,
  },
  Tale {
    turn: :headline_burnt,
    cue: :strike(:vendor(:papers)),
    needs: [:hotter_than(600)],
    title: "the correction of the newspapers",
    text: """
      It burned straight down through Dot Feeney's bundle, and took the same word out of all sixty
      copies. The headline had been MAYOR WILL NOT RESIGN. She sold out in nine minutes, and has
      been very thoughtful since.
      """,
  },
  Tale {
    turn: :daily_drop,
    needs: [:after(:headline_burnt, 6)],
    effects: [:becomes(:vendor(:papers), "editor of the Daily Drop")],
    title: "the founding of the Daily Drop",
    text: """
      Dot Feeney has concluded from <rivet> that there is more money in making news than in
      carrying it. The Daily Drop is one sheet, in pencil and carbon, at a cent. I am described in it
      as "sources".
      """,
  },
  Tale {
    turn: :sightseers,
    needs: [:after(:daily_drop, 13)],
    title: "the coming of the sightseers",
    text: """
      Somebody uptown has got hold of the Daily Drop, and the sightseeing bus now stops here between
      the Aquarium and Grant's Tomb. The passengers look up for ten minutes. I was asked whether I
      could make one fall.
      """,
  },
  Tale {
    turn: :printing_office,
    needs: [:after(:daily_drop, 22), :after(:saddlery_opened, 3)],
    effects: [
      :takes(:papers, :saddlery),
      :becomes(:vendor(:papers), "newspaper proprietor"),
      :becomes(:premises(:saddlery), "the offices of the Daily Drop"),
    ],
    title: "the Daily Drop's printing office",
    text: """
      The Daily Drop has taken the old saddlery, and a secondhand press. The proprietor had to be
      lifted up to sign the lease. She employs her father.
      """,
  },
  Tale {
    turn: :crystal_split,
    cue: :strike(:vendor(:fortunes)),
    effects: [:becomes(:vendor(:fortunes), "teller of two fortunes")],
    title: "the splitting of the crystal ball",
    text: """
      It split Madame Orsolya's crystal ball into two equal halves. She looked into each, and
      reports that they differ. Clients are now shown both futures and may take their pick.
      """,
  },
  Tale {
    turn: :second_opinions,
    needs: [:after(:crystal_split, 10)],
    title: "the street's taking its own advice",
    text: """
      Madame Orsolya's clients, being made to choose a future, feel obliged to go and get it. Three
      have enrolled at night school and one has left for Oregon. She has never been right so often,
      and it is beginning to frighten her.
      """,
  },
  Tale {
    turn: :consulting_rooms,
    needs: [:after(:second_opinions, 18), :after(:saddlery_opened, 3)],
    effects: [
      :takes(:fortunes, :saddlery),
      :becomes(:vendor(:fortunes), "consultant to industry"),
      :becomes(:premises(:saddlery), "Orsolya & Co., Futures"),
    ],
    title: "the firm of Orsolya & Co.",
    text: """
      Madame Orsolya has taken the old saddlery and put up a brass plate. Gentlemen come from Wall
      Street. She tells them that both halves say the same about the autumn of 1929, and they laugh
      heartily.
      """,
  },
  Tale {
    turn: :weeds_burnt,
    cue: :strike(:premises(:hobbs_lot)),
    needs: [:unless(:main_cracked), :dry, :hotter_than(1550)],
    effects: [:becomes(:premises(:hobbs_lot), "cleared ground")],
    title: "the burning of Hobb's weeds",
    text: """
      The weeds in Hobb's lot were six feet high and as dry as a sermon. They went up in four
      minutes, before a good house. Underneath were a bedstead, Hobb's other boot, and some
      remarkably black soil.
      """,
  },
  Tale {
    turn: :garden_dug,
    needs: [:after(:weeds_burnt, 8)],
    effects: [
      :takes(:flowers, :hobbs_lot),
      :becomes(:vendor(:flowers), "market gardener"),
      :becomes(:premises(:hobbs_lot), "Miss Roy's garden"),
    ],
    title: "Miss Roy's garden",
    text: """
      Miss Roy, who has sold flowers for twenty years and never met one with roots, has been seen
      rubbing the soil of Hobb's lot between her fingers. Today she gave up her pitch and went in
      with a coal shovel and all her unsold bulbs.
      """,
  },
  Tale {
    turn: :garden_blooms,
    needs: [:after(:garden_dug, 20), :springtime],
    title: "the tulips",
    text: """
      Six hundred tulips are out in Hobb's lot. The gang can see them from the top, and Big Walter
      was spoken to for looking. They are all descended, in a bookkeeping sense, from <rivet>.
      """,
  },
  Tale {
    turn: :main_cracked,
    cue: :strike(:premises(:hobbs_lot)),
    needs: [:unless(:weeds_burnt)],
    effects: [:becomes(:premises(:hobbs_lot), "a pond")],
    title: "the pond in Hobb's lot",
    text: """
      It went into Hobb's lot and found a water pipe. The city says that it has no pipe there, and so
      cannot turn it off. By evening there was a pond.
      """,
  },
  Tale {
    turn: :rink_opened,
    needs: [:after(:main_cracked, 4), :frost],
    effects: [
      :moves(:ice, :outside(:hobbs_lot)),
      :becomes(:vendor(:ice), "iceman and rink manager"),
      :becomes(:premises(:hobbs_lot), "a pond, or rink, by season"),
    ],
    title: "the skating rink",
    text: """
      The pond has frozen. Mr. Dooley, the iceman, regards all ice in this street as his, and is
      charging a nickel to skate on it. It is the first winter that he has ever made money.
      """,
  },
  Tale {
    turn: :skates_ground,
    needs: [:after(:rink_opened, 3), :frost],
    effects: [
      :moves(:knives, :next_to(:ice)),
      :becomes(:vendor(:knives), "grinder of knives and skates"),
    ],
    title: "Mr. Janko's skating",
    text: """
      Mr. Janko has begun grinding skates, and tried a pair to test the edge. It appears that he was
      once champion of Lower Styria. He went round backward with his hands behind him, weeping.
      """,
  },
  Tale {
    turn: :ducks,
    needs: [:after(:main_cracked, 12), :springtime],
    title: "the ducks",
    text: """
      Two ducks have come down on the pond. They took eleven seconds, and chose where. I had started
      the watch before I thought.
      """,
  },
]
