// The chestnut seller and her nephew.
import ../tale { Tale }

pub const tales: List<Tale> = [
  Tale {
    turn: :stove_lit,
    cue: :strike(:vendor(:chestnuts)),
    needs: [:hotter_than(900)],
    title: "the lighting of Mrs. Bassi's stove",
    text: """
      Mrs. Bassi, who sells chestnuts, has no pitch, and has been wheeling her cart up and down in
      search of somewhere that a match will stay alight. She was passing with the stove door open,
      telling it what she thought of it. The rivet went in on the first bounce, at <heat> degrees.
      The stove drew at once. She shut the door on it, crossed herself, and sold out in an hour.
      """,
  },
  Tale {
    turn: :lucky_spot,
    needs: [:after(:stove_lit, 0)],
    effects: [
      :moves(:chestnuts, :where_it_fell(:stove_lit)),
      :becomes(:vendor(:chestnuts), "chestnut seller, on the lucky spot"),
    ],
    title: "the lucky spot",
    text: """
      Mrs. Bassi has chalked a ring round the place where her stove was lit, and means to stay in
      it. I explained that a rivet is no likelier to fall there than anywhere near it. She heard me
      out, and sent for her nephew Nico, who is eighteen and has no occupation, to stand by with a
      saucepan lashed to a broom handle.
      """,
  },
  Tale {
    turn: :saucepan,
    cue: :strike(:saucepan),
    needs: [:after(:lucky_spot, 0)],
    title: "the catch in the saucepan",
    text: """
      Nico was running before the rivet had missed. He says that he could tell from Sorensen's
      elbow. He stopped, held out the broom handle, and looked away to say something to his aunt,
      and it went into the saucepan with a noise like a streetcar. Work stopped overhead. Somebody
      up there took off his cap. I have entered it as dropped, since it was, but I hesitated.
      """,
  },
  Tale {
    turn: :best_catcher,
    needs: [:after(:saucepan, 80), :after(:nico_given_can, 0), :nephew_leads],
    title: "Nico's becoming the gang's best catcher",
    text: """
      It is <floors> floors since Nico caught <rivet> in a saucepan, and I have cast up the catchers'
      accounts. <form> He is the best catcher on the gang. I called this up to them through the
      megaphone, and they said that they knew.
      """,
  },
  Tale {
    turn: :nico_hired,
    needs: [:after(:saucepan, 4)],
    title: "the hiring of Nico",
    text: """
      The foreman came down to ask for <rivet> back, and went up again with the boy instead. Nico is
      to carry coke and water at forty cents an hour, and is not to touch anything.
      """,
  },
  Tale {
    turn: :nico_given_can,
    needs: [:after(:nico_hired, 14)],
    title: "a third catcher on the gang",
    text: """
      Nico has been touching things, and is to take every third throw. He was offered a regulation
      can and has kept the saucepan. I have ruled a new column.
      """,
  },
  Tale {
    turn: :lucky_chestnuts,
    needs: [:after(:lucky_spot, 11)],
    effects: [:becomes(:vendor(:chestnuts), "seller of luck, with chestnuts")],
    title: "the trade in lucky chestnuts",
    text: """
      Mrs. Bassi has not let the fire go out that was lit by <rivet>. She takes it home at night in
      a pail. Chestnuts roasted on it are said to be good for examinations, lawsuits and the third
      race at Belmont, and have gone up to seven cents.
      """,
  },
  Tale {
    turn: :second_helping,
    cue: :strike(:vendor(:chestnuts)),
    needs: [:after(:lucky_spot, 0)],
    title: "a second rivet on the lucky spot",
    text: """
      Inside the chalk ring. Mrs. Bassi said nothing whatever, but she said it to me, for some time.
      """,
  },
  Tale {
    turn: :doyle_calls,
    needs: [:after(:best_catcher, 4)],
    title: "Doyle's complaint to the aunt",
    text: """
      Doyle, who was the best catcher on this gang for nine years by his own account, went down to
      have it out with the boy's family. He was given a bag of chestnuts and told to stand out of
      the smoke. He is to go back tomorrow and continue the complaint, and has bought a tie.
      """,
  },
  Tale {
    turn: :doyle_proposes,
    needs: [:after(:doyle_calls, 16)],
    effects: [:becomes(:vendor(:chestnuts), "chestnut seller, engaged to Doyle")],
    title: "Mrs. Bassi's engagement",
    text: """
      Doyle has had a washer filed down and polished, and offered it to Mrs. Bassi. He dropped it.
      Nico caught it. She has said yes.
      """,
  },
]
