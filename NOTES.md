# Notes
README.md says how a round is played and scored, and where grouping can be wrong. These are the app's other rules. The cast is a list like any other, whose entries are the characters.

## Rules that must always hold
Who may do what:
- A **visitor** can join or sign in, and sees nothing of the game.
- A **player** sees the lists, the posted rounds, who has answered, the results and the leaderboard. They can try an answer against any list, and they answer open rounds.
- A **host** keeps the lists, writes, posts and closes rounds, makes rulings, and invites or disables players. A host doesn't answer.
- An **admin** is a host who also gives out roles.

Rounds:
1. Nobody else sees my answers until the round closes, not even a host.
2. Only I can give, change or clear my answers, and only while the round is open.
3. Players see no draft, and no accepted answer until its round closes. Until then they can learn nothing about those that a host typed, not even how many there are.
4. A posted round's prompts never change, nor does what each is answered from.
5. Only a host changes a list, a round or its groups, except that a round closes by itself when its time comes.
6. A closed round has scores, and results for each prompt, with the same question and goal and just the answers that were saved at closing. Nobody can change those answers, and the round never reopens.

Groups and scores:

7. Answers that are grouped together score alike.
8. Answers that are spelled alike are always in the same group, so a ruling moves them all.
9. An answer that's equally close to two entries is in no group, and scores nothing, until a host rules on it.
10. An answer never counts as an entry of any list but its own prompt's, whether the app or a host put it there.
11. Two write-ins that are near each other, and near no other, are grouped at closing, whichever is commoner or first in the alphabet.
12. No answer in a group of write-ins was given more often than the one that names it.
13. Regrouping an answer rescores the whole round, and the leaderboard is the sum of the rounds.
14. Each change to a closed round's groups, or to what it accepts, leaves a ruling on record.
15. No change to a list, or to the rules for grouping, alters a closed round's groups or scores.

A list's "Answers that matched nothing":

16. Only a host sees the rows, or adds one.
17. A row counts only answers to prompts on its own list.
18. Adding a row changes nothing but that entry's nicknames, and trying its text then gives that entry.

## Other rules that a user would notice
People:
- Two people may have the same name, and anyone can change theirs at any time. Results and rulings show only the current name, so a player can pass for another, or for a host.
- A player who is disabled or made a host keeps their answers and their points.
- A player who is made a host can rule on their own answers, so every ruling is shown to the club with its host's name. Changes to a list aren't shown, so they can also give an accepted entry their own answer as a nickname, with nothing on record.
- A host who is made a player may answer a round whose accepted answers they've seen. So an admin should wait until those rounds have closed.
- What a host has typed of a round, an entry or a paste stays on their device until they save it, cancel or sign out. For the sake of shared devices, it may also be erased once their sign-in has ended, as after 30 days or a change of password elsewhere.

Lists:
- A list's name has up to 40 characters. Ignoring case, it can't be another list's, or "Cast". A deleted list's name is free again.
- An entry's name has up to 60 characters, and an entry has up to 20 nicknames.
- Two entries of a list can share a nickname, which then waits for a ruling, but their names can't be spelled alike. If a list was saved with two such names, as "Alien³" and "Alien 3" could be, that answer waits too, and neither entry can be edited without giving it another name. Entries on different lists are unrelated.
- A host can paste up to 500 entries at once into any list. Each line is a name and then any nicknames, parted by "|". Blank lines, empty nicknames and spaces around a name or a nickname are skipped. If a line breaks a rule or repeats a name, nothing is added, the text stays, and the message gives the first such line's number, counting blank lines, and the reason.
- An entry can't be removed while a draft or an open round accepts it. A list can't be deleted while one uses it, and the message names that round. Closed rounds still show a deleted list's name and its entries.
- A host can rename a list or an entry, and the new name shows in closed rounds, so that a misspelled one can be mended.

Rounds:
- A round has 1 to 12 prompts, and closes within a year. Several rounds can be open at once.
- A prompt is answered from the cast unless its host chooses otherwise. The answer sheet and the results say what each is answered from, and a player can read the round's lists on the sheet.
- A lone prompt needs an accepted answer before it's posted. On a list, those are entries of that list. On anything, the host types 1 to 50, in lines as for a paste, and they serve as that prompt's own list. Changing what a draft's prompt is answered from clears them.
- A host can take a posted round back to edit it, until someone answers. It then becomes a new draft.
- A host can move a round's closing time until that has passed.
- Of two rounds that close together, the one that was written later counts as the later one.
- An answer has up to 60 characters. A player may skip prompts, and clearing every answer takes them out of the round.

Reading an answer:
- Answers are grouped by their prompt's list alone, as it is at closing.
- Emoji count only in an answer that has no other letters or digits, and punctuation only in one that has nothing else. A fraction, or a raised, lowered or circled digit, is read as its plain digits.
- A typo is one letter added, dropped or changed, or two neighbors swapped. An answer of 3 to 7 letters is forgiven one, a longer one two, and a shorter one none.
- A leading "the" that's set apart by a space or punctuation is dropped, so "the Ron" is Ron even beside a Theron. Only a stray space in a name that's otherwise exact is let off, as in "The resa". One that's run in is dropped unless the whole answer is within a small typo of a name on the prompt's list, and the rest is no nearer to any. A write-in keeps its run-in "the" unless someone answered that prompt with the rest.
- A different number is never a typo:
  - Numbers in digits are compared digit by digit, so a host who expects both "Episode 01" and "Episode 1" should give one as a nickname. Only a letter parts two numbers, so "1x12" isn't "11x2", but "1.12" is "11.2".
  - On a list, digits are compared only if the answer and the name both have some. Two write-ins always need the same digits. So "Season 2" counts as a listed "Season II", but as write-ins they're two groups until a host joins them.
  - For lists and write-ins alike, a last word that's a Roman numeral up to XX, or an English number from zero to twenty, is no typo for a last word that's a different number, in letters or in digits. Any space or punctuation parts words, and here "02" is the same number as "II".
  - A prompt's answers that are spelled alike end with every number that any of them does, and so do one entry's names.

Write-ins:
- Two write-ins are near if the longer has five letters or more, they're within the typos that the longer is forgiven, and their numbers don't differ.
- Their spellings are taken with the most given first. Among equals, the one that's near the write-ins of most players who spelled theirs otherwise goes first, and only then the alphabet.
- Each joins the group whose first spelling is near it and fewest typos away, the earlier group in a tie. Failing that, it begins a group. So there are no chains.
- In every closed round, a group is named after its most given spelling, in the words that the results show for that spelling. Of tied spellings, it's the one that began the group, and then the first in the alphabet. A group that a host made was begun by the answer that they set apart.

Rulings and ranks:
- A round counts while an answer waits for a ruling, and the round and the leaderboard say that their scores may change.
- A host can move an answer to another group on its prompt, to a group of its own or to an entry of that prompt's list, and nowhere else. That holds for a deleted list too, and for a removed entry if the round's results name it.
- The only spelling in a group of write-ins isn't offered a group of its own. If that's asked for anyway, it's refused with the reason.
- A host can accept or reject any group on a lone prompt.
- There is no time limit on rulings. A recorded ruling keeps its words, even if its group gets another name.
- Players who tie share a rank, and the next rank is skipped. All who tie for first win the round, unless nobody scored.

Answers that matched nothing:
- The rows have the answers that would be write-ins on the list as it is now. That includes one that a host has moved by hand, but not one that would wait between entries.
- They come from the latest eight closed rounds that have a prompt on the list, whether or not anyone answered it.
- Answers that are spelled alike share a row, whichever of those prompts they were given to. A typo has a row of its own.
- A row shows how many answers it has, and the commonest way that they were typed, of those that would match nothing by themselves. If each way would match, there's no row. The most given row comes first. All ties go by the alphabet, ignoring case, accents, spaces and punctuation.
- Twenty rows show at first, and the host can ask for the rest. With none, the section is left out. It never pushes the list off the first screen.
- From a row, a host picks one of the list's entries, and the row's text is added after the nicknames that the entry has by then. Every row that now matches goes. That's refused, with the reason, if the entry has 20 nicknames or has been removed. It's refused too if the text matches something by now, and the message says what.
