// The shopkeepers, and the clerk himself.
import ../tale { Tale }

pub const tales: List<Tale> = [
  Tale {
    turn: :third_ball,
    cue: :strike(:premises(:pawnshop)),
    title: "the loss of the pawnshop's third ball",
    text: """
      It knocked off one of the pawnshop's three brass balls. Mr. Thrale would not give the rivet
      back. He has written me a ticket for it.
      """,
  },
  Tale {
    turn: :forgeries,
    needs: [:after(:third_ball, 9)],
    title: "the traffic in false rivets",
    text: """
      Mr. Thrale put <rivet> in his window and sold it as a souvenir. He has now sold it eleven times.
      There are thus ten rivets going about this city that claim to have fallen and never did. I was
      not able to eat my lunch.
      """,
  },
  Tale {
    turn: :certificates,
    needs: [:after(:forgeries, 5)],
    effects: [:becomes(:premises(:pawnshop), "deals in certified rivets")],
    title: "the certifying of rivets",
    text: """
      I have had it out with Mr. Thrale. In future no rivet is to be sold without my certificate of
      its floor, wind and seconds. He finds that he can get four times as much with the certificate,
      and is thinking of being honest in other lines as well.
      """,
  },
  Tale {
    turn: :museum,
    needs: [:after(:certificates, 8), :after(:sightseers, 4)],
    effects: [:becomes(:premises(:pawnshop), "the Museum of the Rivet")],
    title: "the Museum of the Rivet",
    text: """
      Mr. Thrale has cleared out the banjos and opened a museum for the bus trade, with the rivets on
      velvet, in order. I go in sometimes and correct the guide.
      """,
  },
  Tale {
    turn: :loaf_baked,
    cue: :strike(:premises(:bakery)),
    needs: [:hotter_than(1200)],
    title: "the loaf that was baked from inside",
    text: """
      Down the bakery airshaft and into the dough trough, at <heat> degrees. Mr. Gruber fished out a
      loaf with the crust on the inside. He was going to throw it at me, but tasted it first.
      """,
  },
  Tale {
    turn: :rivet_rolls,
    needs: [:after(:loaf_baked, 6)],
    effects: [:becomes(:premises(:bakery), "home of the Inside-Out Roll")],
    title: "the Inside-Out Roll",
    text: """
      Mr. Gruber now bakes each roll round a hot bolt. There is a line at six in the morning, largely
      of persons with few teeth, who like to work up to a crust gradually.
      """,
  },
  Tale {
    turn: :second_oven,
    needs: [:after(:rivet_rolls, 8), :after(:loan_granted, 2)],
    effects: [:becomes(:premises(:bakery), "has two ovens and a motor van")],
    title: "Mr. Gruber's second oven",
    text: """
      Mr. Gruber caught Mr. Whitlock coming out of the laundry, and got the price of a second oven and
      a motor van before the smile wore off.
      """,
  },
  Tale {
    turn: :half_mustache,
    cue: :strike(:premises(:barber)),
    title: "the loss of the Alderman's mustache",
    text: """
      It rang on the barber's pole while Mr. Costa was trimming Alderman Gantry. There was no blood,
      Mr. Costa being an artist, but there is no mustache either. It had been on all the posters.
      """,
  },
  Tale {
    turn: :incognito,
    needs: [:after(:half_mustache, 4)],
    title: "the Alderman's hearing what people think",
    text: """
      Nobody knows the Alderman without his mustache. He has been standing about the street, being
      told by one person after another what they think of the Alderman. He has bought a notebook. I
      showed him how to rule it.
      """,
  },
  Tale {
    turn: :lamps_mended,
    needs: [:after(:incognito, 10)],
    effects: [:becomes(:premises(:barber), "the Alderman's listening post")],
    title: "the mending of the street lamps",
    text: """
      Men came from the city and mended all six street lamps, which were first reported in 1921.
      People came out after supper to look at them, and, being out, looked at each other.
      """,
  },
  Tale {
    turn: :street_dance,
    needs: [:after(:lamps_mended, 6), :after(:rivet_rag, 6), :dry],
    title: "the dance under the lamps",
    text: """
      There being lamps, and a tune, there was a dance. Nobody arranged it. Big Walter danced with
      Little Walter, from habit. I held the coats, and they all came out right.
      """,
  },
  Tale {
    turn: :washing_down,
    cue: :strike(:premises(:laundry)),
    needs: [:dry],
    title: "the fall of the washing",
    text: """
      It parted the main line on the laundry roof, and the washing of forty households came down over
      the street, much more slowly than a rivet. The tickets came down separately.
      """,
  },
  Tale {
    turn: :introductions,
    needs: [:after(:washing_down, 3)],
    title: "the street's being introduced to itself",
    text: """
      Everybody has been going from door to door with somebody else's nightshirt. It is hard to stay
      distant with a man after that. Families who have shared a wall for twenty years have been
      finding out who it was that coughed.
      """,
  },
  Tale {
    turn: :association,
    needs: [:after(:introductions, 11)],
    effects: [:becomes(:premises(:laundry), "seat of the Street Association")],
    title: "the Marl Street Association",
    text: """
      The Marl Street Association met in the laundry, to get up a petition against the rivets. Those
      who had had one spoke first. The petition as carried asks that they be more fairly distributed.
      """,
  },
  Tale {
    turn: :bench,
    needs: [:after(:association, 9), :after(:incognito, 9)],
    title: "the Alderman's bench",
    text: """
      The Alderman has attended the Association under the name of Smith, and been put on the committee
      for getting rid of the Alderman. He is its hardest worker. We are to have a bench.
      """,
  },
  Tale {
    turn: :soup_boiled,
    cue: :strike(:premises(:lunchroom)),
    needs: [:hotter_than(900)],
    title: "the first hot soup",
    text: """
      Through the lunchroom skylight and into the soup. It is the first time that the soup has been
      hot, and it turns out to be pea.
      """,
  },
  Tale {
    turn: :gang_lunches,
    needs: [:after(:soup_boiled, 7)],
    effects: [:becomes(:premises(:lunchroom), "sends soup up by derrick")],
    title: "the sending up of soup by derrick",
    text: """
      Mrs. Odom, having seen what heat does for it, now has Structural Soup on the slate every day. A
      boiler of it goes up on the noon derrick. This is the derrick that cannot be spared for the forge.
      """,
  },
  Tale {
    turn: :lost_chord,
    cue: :strike(:premises(:music_rooms)),
    title: "the end of Miss Aldine's sonata",
    text: """
      In at the top light of the music rooms and across the strings of the open piano. Miss Aldine has
      been looking for the last chord of her sonata since 1913. She came to my hut without a hat, to
      ask whether I had happened to note the order in which it bounced. I had.
      """,
  },
  Tale {
    turn: :knothole,
    cue: :strike(:premises(:hoarding)),
    needs: [:hotter_than(1200)],
    effects: [:becomes(:premises(:hoarding), "has a peephole, and a line for it")],
    title: "the peephole in the hoarding",
    text: """
      It glanced off a girder and burned a neat hole in the hoarding, at the height of the eye. Within
      ten minutes there was an eye in it.
      """,
  },
  Tale {
    turn: :superintendents,
    needs: [:after(:knothole, 8)],
    effects: [:moves(:papers, :outside(:hoarding))],
    title: "the Sidewalk Superintendents",
    text: """
      The gentlemen who wait for the peephole have formed a club, with a two-minute rule, and send in
      advice to the engineer. Dot Feeney has noticed that they have nothing to read in the line.
      """,
  },
  Tale {
    turn: :watchman_woken,
    cue: :strike(:premises(:gate)),
    effects: [:becomes(:premises(:gate), "watched")],
    title: "the waking of the watchman",
    text: """
      It fell in the watchman's fire bucket and woke him. He asked how long we had been building.
      """,
  },
  Tale {
    turn: :coke_thief,
    needs: [:after(:watchman_woken, 9), :frost],
    title: "the explanation of the coke",
    text: """
      The watchman, unable to get off again, has seen who takes our coke. It is a Mrs. Tuohy, aged
      eighty, by the apronful. He now carries it up to her. I have been short of coke since October,
      and it is a great relief to be short of it for a reason.
      """,
  },
  Tale {
    turn: :kettle_boiled,
    cue: :strike(:premises(:hut)),
    needs: [:hotter_than(900)],
    title: "the boiling of my kettle",
    text: """
      Down my own stovepipe, out at the elbow, and into my kettle, which boiled. I had not intended to
      have tea. It made enough for two, and I noticed for the first time that I have one cup.
      """,
  },
  Tale {
    turn: :receipt,
    cue: :strike(:premises(:bank)),
    title: "my meeting Miss Pruitt",
    text: """
      Through the fanlight of the savings bank, and along the counter to the window marked Deposits.
      The bookkeeper, a Miss Pruitt, brought it back to me in the sugar tongs and would not leave
      without a receipt. She read it through twice.
      """,
  },
  Tale {
    turn: :books_checked,
    needs: [:after(:receipt, 9)],
    title: "Miss Pruitt's checking my figures",
    text: """
      Miss Pruitt came about the fanlight, and saw this book, and asked if she might cast it. She was
      an hour and ten minutes. She said, "It balances." Nobody has ever said such a thing to me.
      """,
  },
  Tale {
    turn: :second_cup,
    needs: [:after(:books_checked, 10), :after(:kettle_boiled, 0)],
    effects: [:becomes(:premises(:hut), "has two cups")],
    title: "the purchase of a second cup",
    text: """
      Bought one cup, 15c. This is not a Company expense, and I do not know why I have put it here.
      """,
  },
  Tale {
    turn: :joint_account,
    needs: [:after(:second_cup, 24)],
    effects: [:becomes(:premises(:hut), "has two cups, and an understanding")],
    title: "my understanding with Miss Pruitt",
    text: """
      Walked with Miss Pruitt as far as the river, showing her where each one fell. At the end she
      asked whether I had ever considered double entry. I said that I had thought of little else.
      """,
  },
]
