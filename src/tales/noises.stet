// The bell, the clock, the parrot and the cornet: rivets that changed how the street sounds.
import ../tale { Tale }

pub const tales: List<Tale> = [
  Tale {
    turn: :bell_rung,
    cue: :strike(:premises(:chapel)),
    title: "the ringing of the chapel bell",
    text: """
      The chapel bell lost its clapper in 1904, and people under thirty did not know that there was
      one. The rivet came in at the louvers after <seconds> seconds and struck it fair on the lip. It
      is an F. Everybody in the street stood still, and an old woman at a window said, "There."
      """,
  },
  Tale {
    turn: :doomsday,
    needs: [:after(:bell_rung, 2)],
    effects: [:moves(:sermons, :outside(:chapel))],
    title: "the announcement of the end of the world",
    text: """
      Brother Lemuel has always said that the end would come when the dumb bell spoke, having thought
      this safe. He is now obliged to name a day, and has given us about two weeks. I have told him
      that it was only <rivet>. He says that it generally is only something.
      """,
  },
  Tale {
    turn: :debts_settled,
    needs: [:after(:doomsday, 4), :unless(:world_continues)],
    title: "the settling of the street's old scores",
    text: """
      Nobody believes Brother Lemuel, but there is no sense in being caught out. A stepladder has been
      returned that was borrowed under Taft. Mr. Costa and Mr. Gruber, who have not spoken since the
      business of the awning, have shaken hands, to take effect on the day.
      """,
  },
  Tale {
    turn: :world_continues,
    needs: [:after(:doomsday, 12)],
    effects: [:becomes(:vendor(:sermons), "prophet of the weather")],
    title: "Brother Lemuel's going into weather",
    text: """
      The world did not end. Brother Lemuel waited until six, with his bag packed. It has been
      noticed, however, that he described the sky on the last day exactly, and he has been persuaded
      to keep up that side of the work.
      """,
  },
  Tale {
    turn: :clapper_hung,
    needs: [:after(:bell_rung, 7)],
    effects: [:becomes(:premises(:chapel), "has a bell that rings")],
    title: "the bell's new clapper",
    text: """
      The Reverend Pym has had <rivet> hung in the bell on a length of sash chain. It is the property
      of the Company. I have carried it as on loan.
      """,
  },
  Tale {
    turn: :sexton,
    needs: [:after(:world_continues, 24), :after(:clapper_hung, 0)],
    effects: [
      :takes(:sermons, :chapel),
      :becomes(:vendor(:sermons), "sexton, and looking forward"),
    ],
    title: "the appointment of a sexton",
    text: """
      A bell wants somebody to ring it, and Brother Lemuel has given up his soapbox to be sexton. He
      has a room with a stove. He was seen today buying green bananas.
      """,
  },
  Tale {
    turn: :doyle_married,
    needs: [:after(:doyle_proposes, 18), :after(:clapper_hung, 0)],
    effects: [:becomes(:vendor(:chestnuts), "chestnut seller, and Mrs. Doyle")],
    title: "the Doyle wedding",
    text: """
      Doyle and Mrs. Bassi were married in the dinner hour, to the chapel bell, and came out under an
      arch of tongs. She will keep her name for business. The bouquet was thrown, and Nico had to be
      held.
      """,
  },
  Tale {
    turn: :clock_started,
    cue: :strike(:premises(:clockmaker)),
    effects: [:becomes(:premises(:clockmaker), "keeps the street's time")],
    title: "the starting of Mr. Abend's clock",
    text: """
      The great clock over Mr. Abend's door has stood at ten to three for sixteen years, and has been
      bad for trade. He has had it to pieces nine times. The rivet hit it once, on top. It is going.
      Mr. Abend has gone to lie down.
      """,
  },
  Tale {
    turn: :true_time,
    needs: [:after(:clock_started, 3)],
    title: "the loss of nineteen minutes",
    text: """
      Now that there is a clock, it comes out that the whole street has been going by Mr. Whitlock's
      watch, and is nineteen minutes behind the rest of New York. It has been put forward. There is
      a feeling that somebody ought to pay for the nineteen minutes.
      """,
  },
  Tale {
    turn: :ferry_caught,
    needs: [:after(:true_time, 7)],
    effects: [:becomes(:premises(:lunchroom), "Mrs. Odom has her sister in")],
    title: "Mrs. Odom's catching the ferry",
    text: """
      Mrs. Odom, of the lunchroom, has set out every week for eight years to make it up with her sister
      in Hoboken, and has always just missed the ferry, and taken it as a sign. This week it was
      there. The sister has come back with her and is doing the pies.
      """,
  },
  Tale {
    turn: :hours_rung,
    needs: [:after(:true_time, 5), :after(:clapper_hung, 5)],
    title: "the ringing of the hours",
    text: """
      Mr. Abend has run a wire from his clock to the chapel bell, which now gives the hours. So one of
      my rivets is telling another when to strike. I went out at noon and listened to all twelve.
      """,
  },
  Tale {
    turn: :parrot_learns,
    cue: :strike(:premises(:bird_shop)),
    title: "the education of the parrot",
    text: """
      It landed in the birdbath, beside a parrot named Coolidge, whom Mr. Novak has never been able to
      sell because he does not say anything. He had heard my whistle, and he saw what came of it. He
      looked at the steam for some time with one eye.
      """,
  },
  Tale {
    turn: :false_alarm,
    needs: [:after(:parrot_learns, 4)],
    title: "Mr. Whitlock's dive into the hamper",
    text: """
      My whistle was blown today, and not by me. Nothing fell. Mr. Whitlock, president of the savings
      bank, went head first into a hamper that Mrs. Halloran was wheeling, and she had got him as far
      as the laundry before he felt able to mention it. The parrot then did it again.
      """,
  },
  Tale {
    turn: :collars,
    needs: [:after(:false_alarm, 7)],
    title: "Mr. Whitlock's collars",
    text: """
      Mr. Whitlock has taken to bringing his collars to Mrs. Halloran in person, one at a time. Some of
      them, she tells me, have not been worn.
      """,
  },
  Tale {
    turn: :parrot_hired,
    needs: [:after(:false_alarm, 15)],
    effects: [:becomes(:premises(:bird_shop), "short of one parrot")],
    title: "the parrot's place on the payroll",
    text: """
      As he cannot be stopped, Coolidge has been bought by the Company and taught to wait for a rivet.
      He is a fifth of a second quicker than I am. I have entered him under Small Tools.
      """,
  },
  Tale {
    turn: :loan_granted,
    needs: [:after(:collars, 13)],
    effects: [:becomes(:premises(:bank), "lends money")],
    title: "the savings bank's first loan",
    text: """
      Mr. Whitlock, humming, has approved a loan. The tellers had to look up how it is done.
      """,
  },
  Tale {
    turn: :whitlock_married,
    needs: [:after(:collars, 30), :after(:clapper_hung, 0)],
    effects: [:becomes(:premises(:laundry), "kept by Mrs. Whitlock")],
    title: "the Whitlock wedding",
    text: """
      Mrs. Halloran had always said that she would marry again when she heard the chapel bell, and it
      has been pointed out to her. She and Mr. Whitlock were joined this morning. His collar was
      the finest thing I ever saw.
      """,
  },
  Tale {
    turn: :cornet_dented,
    cue: :strike(:vendor(:cornet)),
    effects: [:becomes(:vendor(:cornet), "cornetist, of two tunes")],
    title: "the dent in the cornet",
    text: """
      Mr. Lindqvist has played "After the Ball" in this street since the Armistice. He had put down
      the cornet to eat an onion, and the rivet dented the second valve. He plays just as before, but
      it comes out as a different tune, and a better one.
      """,
  },
  Tale {
    turn: :aldine_descends,
    needs: [:after(:cornet_dented, 3)],
    effects: [:moves(:cornet, :outside(:music_rooms))],
    title: "Miss Aldine's opening her window",
    text: """
      Miss Aldine, of the music rooms, who has kept her window shut for nine years on Mr. Lindqvist's
      account, has opened it. She has asked him to come and stand underneath while she takes it down.
      """,
    text_if_unmoved: """
      Miss Aldine, of the music rooms, who has kept her window shut for nine years on
      Mr. Lindqvist's account, has opened it. She has asked him to stay just where he is, and play
      it again, while she takes it down.
      """,
  },
  Tale {
    turn: :rivet_rag,
    needs: [:after(:aldine_descends, 13)],
    effects: [:becomes(:vendor(:cornet), "composer of the Red Hot Rag")],
    title: "the Red Hot Rag",
    text: """
      The Red Hot Rag, by Lindqvist, arranged Aldine, is out at thirty cents. The gang drives in time
      to it. I have written to the publisher that the true composer is <rivet>.
      """,
  },
  Tale {
    turn: :broadcast,
    needs: [:after(:rivet_rag, 22)],
    effects: [:becomes(:premises(:music_rooms), "has a waiting list")],
    title: "Mr. Lindqvist's broadcast",
    text: """
      Mr. Lindqvist has been on the radio. Cornetists are now coming from as far as Scranton to leave
      their instruments on our curb, and stand back, and look up hopefully.
      """,
  },
]
