# Notes

## Open questions
The brief leaves these open. Each says what the app does for now.

- **Does "can't change afterward" mean after closing, or after sending?** After closing. Until then a player can change or clear their answers.
- **May the host play, or read answers early?** Neither. A host knows the accepted answers and makes the rulings. A player who is made a host keeps the answers that they've given and can rule on them, so every ruling is shown to the club with its host's name.
- **May a host who is made a player answer a round that they've seen as a host?** Yes, though they know its accepted answers. So an admin should wait until those rounds have closed.
- **May two people have the same name?** Yes, and anyone can change theirs at any time. Results and rulings show only the current name, so a player can pass for another, or for a host.
- **How many points is each prompt worth?** On a crowd prompt, 5 for being in the biggest group (or in any that tie for it), 2 for any other match, and 0 for matching nobody. On a lone prompt, 5 for being the only one with an accepted answer, and otherwise 0.
- **How small is a small typo?** A typo is one letter added, dropped or changed, or two neighbors swapped. An answer of 3 to 7 letters is forgiven one, a longer one two, and a shorter one none.
- **When is "the" a word of its own?** If it's set apart, it's dropped, so "the Ron" is Ron even beside a Theron. Only a stray space in a name that's otherwise exact is let off, as in "The resa". If it's run in, "ThePip" and "Theo" look alike, so the cast decides. It's dropped unless the whole answer is within a small typo of a name, and the rest is no nearer to anyone. So "Therin" is Theron and doesn't wait for a ruling against Ron, and "Theory" is a typo for a Rory, until a host moves it. A write-in such as "theme" keeps its "the", unless someone answered that prompt with the rest, as "me". Those two are then one answer, which even a host can't split.
- **Does a round count while an answer waits for a ruling?** Yes. That answer scores nothing yet, and the round and the leaderboard say that their scores may change.

## Rules that must always hold
Who may do what:
- A **visitor** can join or sign in, and sees nothing of the game.
- A **player** sees the cast, the posted rounds, who has answered, the results and the leaderboard. They answer open rounds.
- A **host** keeps the cast, writes, posts and closes rounds, makes rulings, and invites or disables players. A host doesn't answer.
- An **admin** is a host who also gives out roles.

The game:
1. Nobody else sees my answers until the round closes, not even a host.
2. Only I can give or change my answers, and only while the round is open.
3. The results have just the answers that were saved at closing. After that nobody can change what I answered, and the round never reopens.
4. A posted round's prompts never change, and its results have the same questions and goals.
5. Players see no draft, and no accepted answer until its round closes.
6. Answers that are grouped together score alike.
7. An answer that's equally close to two characters is in no group, and scores nothing, until a host rules on it.
8. Regrouping an answer rescores the whole round, and the leaderboard is the sum of the rounds.
9. Only a host changes the cast, a round or its groups, except that a round closes by itself when its time comes.
10. Every closed round has results for each of its prompts, and scores.
11. Each change to a closed round's groups, or to what it accepts, leaves a ruling on record.
12. Answers that are spelled alike are always in the same group, so a ruling moves them all.

## Other rules that a user would notice
- An answer or a character's name has up to 60 characters, and a character has up to 20 nicknames.
- Case, accents, spaces, punctuation and a leading "the" make no difference to an answer, except in telling whether "the" is a word. Emoji count only in an answer that has no other letters or digits, and punctuation only in one that has nothing else.
- Two characters can share a nickname, but not a name. A shared nickname waits for a ruling.
- Answers are grouped by the cast as it is at closing. Changing the cast later rescores nothing, and a host can still rule for a removed character whom the results name.
- A character can't be removed while a draft or an open round accepts them.
- A round has 1 to 12 prompts, and closes within a year. A lone prompt needs an accepted answer before it's posted. Several rounds can be open at once.
- What a host has typed of a round or a character stays on their device until they save it, cancel or sign out.
- A host can take a posted round back to edit it, until someone answers. It then becomes a new draft.
- A player may skip prompts. Clearing every answer takes them out of the round.
- An answer that matches nobody in the cast is a write-in. Write-ins of five letters or more join a commoner one that's a small typo away, unless their numbers differ. Only a letter parts two numbers, so "1x12" isn't "11x2", but "1.12" is "11.2".
- A host can close a round early, or move its closing time until that has passed.
- A player whose account is disabled keeps their answers and their points.
- Of two rounds that close together, the one that was written later counts as the later one.
- Players who tie share a rank, and the next rank is skipped. All who tie for first win the round, unless nobody scored.
- After closing, a host can move any answer to a character, to a group of write-ins or to a group of its own, and can accept or reject any group on a lone prompt. There is no time limit on that.
