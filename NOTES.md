# Notes

## Open questions
Each says what the app does for now.

- **May two different numbers in letters share a group through a third write-in that has none?** Yes, as the rule for joining has it. "Season Five" and "Season Nine" are apart, but both join a "Season Fine", and "Season II" and "Season IV" both join a plain "Season". A host can split them.
- **Do the numbers of the write-ins "Season 2" and "Season II" agree?** No. Write-ins need the same digits, as they always have, so those are two groups until a host joins them. On a list, "Season 2" does count as a "Season II".

## Rules that must always hold
The cast is a list like any other, whose entries are the characters.

Who may do what:
- A **visitor** can join or sign in, and sees nothing of the game.
- A **player** sees the cast and the other lists, the posted rounds, who has answered, the results and the leaderboard. They answer open rounds.
- A **host** keeps the cast and the other lists, writes, posts and closes rounds, makes rulings, and invites or disables players. A host doesn't answer.
- An **admin** is a host who also gives out roles.

The game:
1. Nobody else sees my answers until the round closes, not even a host.
2. Only I can give or change my answers, and only while the round is open.
3. The results have just the answers that were saved at closing. After that nobody can change what I answered, and the round never reopens.
4. A posted round's prompts never change, nor does what each is answered from, and its results have the same questions and goals.
5. Players see no draft, and no accepted answer until its round closes. Until then they can learn nothing about those that a host typed, not even how many there are.
6. Answers that are grouped together score alike.
7. An answer that's equally close to two entries is in no group, and scores nothing, until a host rules on it.
8. Regrouping an answer rescores the whole round, and the leaderboard is the sum of the rounds.
9. Only a host changes a list, a round or its groups, except that a round closes by itself when its time comes.
10. Every closed round has results for each of its prompts, and scores.
11. Each change to a closed round's groups, or to what it accepts, leaves a ruling on record.
12. Answers that are spelled alike are always in the same group, so a ruling moves them all.
13. An answer never counts as an entry of any list but its own prompt's, whether the app or a host put it there.
14. No change to a list alters a closed round's groups or scores.

A list's "Answers that matched nothing":

15. A row counts only answers to prompts on its own list.
16. Once a row is added to an entry, trying its text gives that entry.
17. Adding a row changes nothing but that entry's nicknames.
18. Only a host sees the rows, or adds one.

Write-ins:

19. Two write-ins that are near each other, and near no other, are grouped at closing, whichever is commoner or first in the alphabet.
20. No answer in a group of write-ins was given more often than the one that names it.
21. A round that has closed keeps its groups and scores when the rules for grouping change.

## Other rules that a user would notice
The owner has decided these, which the brief left open:
- A player can change or clear their answers until closing.
- A host may neither play nor read answers early. A player who is made a host keeps the answers that they've given and can rule on them, so every ruling is shown to the club with its host's name.
- A host who is made a player may answer a round that they've seen as a host, though they know its accepted answers. So an admin should wait until those rounds have closed.
- Two people may have the same name, and anyone can change theirs at any time. Results and rulings show only the current name, so a player can pass for another, or for a host.
- A crowd prompt is worth 5 for being in the biggest group (or in any that tie for it), 2 for any other match, and 0 for matching nobody. A lone prompt is worth 5 for being the only one with an accepted answer, and otherwise 0.
- A typo is one letter added, dropped or changed, or two neighbors swapped. An answer of 3 to 7 letters is forgiven one, a longer one two, and a shorter one none.
- A "the" that's set apart is dropped, so "the Ron" is Ron even beside a Theron. Only a stray space in a name that's otherwise exact is let off, as in "The resa". One that's run in is dropped unless the whole answer is within a small typo of a name on the prompt's list, and the rest is no nearer to any. A write-in such as "theme" keeps its "the", unless someone answered that prompt with the rest, as "me".
- A round counts while an answer waits for a ruling. That answer scores nothing yet, and the round and the leaderboard say that their scores may change.
- A list's or an entry's new name shows in closed rounds, so that a misspelled name can be mended. No answer moves, and no score changes.
- "Episode 01" isn't "Episode 1". Numbers are compared digit by digit, as they are for write-ins, so a host who expects both should give one as a nickname. For the same reason "1.12" and "11.2" are one name, and a list can't have both. "1x12" and "11x2" are two.
- An open round isn't one of a list's "latest eight rounds", since not even a host may see its answers (rule 1).
- If a row has stopped matching nothing by the time that a host adds it, nothing changes, and the message says what its text matches now.
- For the sake of shared devices, a host's unsaved typing may be erased once their sign-in has ended, as after 30 days or a change of password elsewhere.
- Changes to a list aren't shown as rulings. So a player who is made a host can give an accepted entry their own answer as a nickname, with nothing on record.
- A different word can pass for a typo, as "Dog" does for "Log". README.md's other limits stand too: the guess about a run-in "the", the answers that can't be split, a second account, a huge round that refuses "Close now" and an invitation that isn't delivered.

Lists:
- A host can make, rename and delete lists beside the cast. Players can read every list, and try an answer against it.
- A list's name has up to 40 characters. Ignoring case, it can't be another list's, or "Cast". A deleted list's name is free again.
- An entry's name has up to 60 characters, and an entry has up to 20 nicknames.
- Two entries of a list can share a nickname, but not a name. A shared nickname waits for a ruling. Entries on different lists are unrelated, even if their names are the same.
- A host can paste up to 500 entries at once into any list. Each line is a name and then any nicknames, parted by "|". Blank lines, empty nicknames and spaces around a name or a nickname are skipped. If a line breaks a rule or repeats a name, nothing is added, the text stays, and the message gives the first such line's number, counting blank lines, and the reason.
- An entry can't be removed while a draft or an open round accepts it.
- A list can't be deleted while a draft or an open round uses it, and the message names that round. Closed rounds still show a deleted list's name and its entries.

Answers that matched nothing:
- Each list's screen shows a host the answers to prompts on that list that would be write-ins on the list as it is now. That includes one that a host has moved by hand, but not one that would wait between entries.
- They come from the latest eight closed rounds that have a prompt on the list, whether or not anyone answered it.
- Answers that are spelled alike share a row, whichever of those prompts they were given to. So "TheSeagull" joins a "seagull" from another week. A typo has a row of its own.
- A row shows how many answers it has, and the commonest way that they were typed, of those that would match nothing by themselves. If each way would match, there's no row. The most given row comes first. All ties go by the alphabet, ignoring case, accents, spaces and punctuation.
- Twenty rows show at first, and the host can ask for the rest. With none, the section is left out. It never pushes the list off the first screen.
- From a row, a host picks one of the list's entries, and the row's text is added after the nicknames that the entry has by then. Every row that now matches goes. That's refused, with the reason, if the entry has 20 nicknames or has been removed.

Rounds:
- A round has 1 to 12 prompts, and closes within a year. A lone prompt needs an accepted answer before it's posted. Several rounds can be open at once.
- Each prompt is answered from the cast (the default), one list, or anything. The answer sheet and the results say which, and a player can read the round's lists on the sheet.
- A lone prompt on a list takes its accepted answers from that list. For one on anything, the host types 1 to 50, in lines as for a paste, and they serve as that prompt's own list.
- Changing what a draft's prompt is answered from clears its accepted answers.
- What a host has typed of a round, an entry or a paste stays on their device until they save it, cancel or sign out, or their sign-in ends.
- A host can take a posted round back to edit it, until someone answers. It then becomes a new draft.
- A host can close a round early, or move its closing time until that has passed.
- Of two rounds that close together, the one that was written later counts as the later one.

Answers:
- An answer has up to 60 characters. A player may skip prompts, and clearing every answer takes them out of the round.
- Case, accents, spaces, punctuation and a leading "the" make no difference to an answer, except in telling whether "the" is a word. Emoji count only in an answer that has no other letters or digits, and punctuation only in one that has nothing else.
- A fraction, or a raised, lowered or circled digit, is read as its plain digits: "9¾" as "9 3/4", and "Alien³" as "Alien 3". If a list was saved with both "Alien³" and "Alien 3", that answer waits for a ruling, and neither entry can be edited without giving it another name.
- Answers are grouped by their prompt's list alone, as it is at closing.
- Where an answer and a name or a nickname both have numbers, a different number is never a typo. Only a letter parts two numbers, so "1x12" isn't "11x2", but "1.12" is "11.2".
- Where the last word of an answer, a name or a nickname is a Roman numeral up to XX or an English number from zero to twenty, it's never a typo for one whose last word is a different number, in letters or in digits. That goes for lists and for write-ins. Any space or punctuation parts words, and "02" is the same number as "II".
- Answers that are spelled alike end with every number that any of them does. So "SeasonII" is no typo for "Season III" if someone else typed "Season II". The same goes for one entry's names.
- An answer that matches nothing on its prompt's list is a write-in, and so is every answer to a crowd prompt on anything.
- Two write-ins are near if the longer has five letters or more, they're within the typos that the longer is forgiven, they have the same numbers in digits, and they don't end with different numbers.
- The spellings of write-ins are taken with the most given first. Among equals, the one that's near the write-ins of most players who spelled theirs otherwise goes first, and only then the alphabet.
- Each joins the group whose first spelling is near it and fewest typos away, the earlier group in a tie. Failing that, it begins a group. So there are no chains.

Results:
- A group of write-ins is named after its most given spelling, in the words that the results show for that spelling. Of tied spellings, it's the one that began the group, and then the first in the alphabet. A group that a host made was begun by the answer that they set apart. That goes for every closed round, but a recorded ruling keeps its words.
- After closing, a host can move an answer to another group on its prompt, to a group of its own or to an entry of that prompt's list, and nowhere else. That holds for a deleted list too, and for a removed entry if the round's results name it.
- The only spelling in a group of write-ins isn't offered a group of its own. If that's asked for anyway, it's refused with the reason.
- A host can accept or reject any group on a lone prompt. There is no time limit on rulings.
- A player whose account is disabled keeps their answers and their points.
- Players who tie share a rank, and the next rank is skipped. All who tie for first win the round, unless nobody scored.
