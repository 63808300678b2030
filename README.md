# Match the Fandom

A fan club's weekly guessing game. A host keeps the series' cast and other lists, such as episodes or places, and posts a round of prompts. Each is answered from one list, or with anything, and players type hidden answers. At closing the app groups the answers by the entry that they name, forgiving small typos. Some prompts reward matching the crowd, and others being right and alone. The host rules on answers that could be either of two entries, and a leaderboard adds it all up. Each list's screen shows a host the recent answers that matched nothing, to add as nicknames. NOTES.md has the rules.

A crowd prompt is worth 5 for being in the biggest group (or in any that tie for it), 2 for any other match, and 0 for matching nobody. A lone prompt is worth 5 for being the only one with an accepted answer, and otherwise 0. A host can make and delete lists, and close a round early.

## Starting it

    ADMIN_EMAIL=you@example.com ADMIN_PASSWORD='a long password' stet run --watch

Open http://127.0.0.1:8081 and sign in as that admin, who is the first host. Add or paste your characters, or press "Try a sample series", and post a round. Hosts don't play, so create a second account to answer it. Its code is printed in the terminal, in place of being mailed. `stet run --watch` and `stet test` need Node 22.15 or later.

Anyone with an email address can join, so one person with two addresses could match themselves. To have hosts invite everyone, change share/joining.stet. A host isn't told when an invitation can't be delivered: it's still listed as invited, and only the server's log says so. Admins give roles on the People screen, and can demote or disable each other.

## Where grouping can be wrong

**A different word can pass for a typo,** as "Dog" does for a listed "Log".

**A run-in "the" is a guess.** "ThePip" and "Theo" look alike, so the prompt's list decides, and nothing warns the host when it's wrong:
- A word that only begins with those letters can lose them, so "Theory" counts for a Rory.
- If the whole answer is near a name, a real "the" can be kept. "TheActor" counts for a Hector, and "Therin" goes to Theron without waiting against a Ron.
- A write-in loses its run-in "the" only if someone gave exactly the rest. So "TheSeagull" joins "seagull" but not "seagul", and "theme" joins "me", which parts it from "The theme".

A host can move the first two kinds, and can join "TheSeagull" to "seagul". A player avoids the guess by typing "the" as a word.

"Answers that matched nothing" makes the same guess over all of its rounds. If a row shows "TheSeagull" and also counts "seagull", adding it leaves a row for "seagull", which still matches nothing.

**A number in letters is only read as a whole last word,** if it's a Roman numeral up to XX or an English number up to twenty. Otherwise a different number can still pass for a typo:
- If it's run in. "SeasonII" joins "Season III", and "Storm Part2" counts as "Storm Part I", unless someone who spelled theirs alike set the number apart. "Try an answer" can't know of them.
- If it's in mid-answer, as in "Henry V Returns" and "Henry VI Returns".
- If it's larger, an ordinal or in another language, as in "Part XXI" and "Part XXII".
- If a third write-in without a number is near both, and begins their group. "Season Fine" joins up "Season Five" and "Season Nine", and a plain "Season" joins up "Season II" and "Season IV".

The same number in another form is only matched if it's within a small typo. So on a list "Storm Part 2" counts as "Storm Part II", but "Storm Part Two" needs a nickname. A host can move all of these.

**A host can't split answers that are spelled alike,** since a ruling moves them all. On one prompt, those are answers that differ only in:
- Case, accents, spaces or punctuation, such as "Rosé" and "rose", or "C++" and "C". An emoji beside letters doesn't count either.
- The punctuation in or before a number, such as "1.12" and "11.2", or "-1" and "1". "1x12" and "11x2" are different.
- How their digits are written, such as "Alien³" and "Alien 3", or "9¾", "9 3/4" and "934". A sign that Unicode gives no plain form, such as "❶", counts as punctuation.
- A leading "the" that was dropped, such as "The Who" and "who", "theme" and "me", or "Theory" and "Ory" where there's a Rory.

Answers that were joined as typos of each other, or as two names of one entry, can be split.

## What's proved

Two answers are "spelled alike" if they differ only in the ways listed above. A "write-in" is an answer that matches nothing on its prompt's list.

Of every change that the app saves (src/state.stet, whose rules are also checked at each change):
- Only you can change your answers, and only before the closing time.
- A posted round's prompts don't change, and a closed round doesn't reopen. A posted round can be taken back only while it has no answers.
- Every closed round has scores, and results for each prompt. No other round has either. A new release checks this of the saved rounds before it starts.
- At closing, a prompt's results get its question, goal, list and accepted answers. They have just the answers that were saved, each once and under its own player.
- After that only a host can change them, and only by moving answers or by changing what a lone prompt accepts. Answers that are spelled alike are never split up.
- Each such change saves a ruling of that kind on that prompt. A ruling has its host and its time, and is never changed.
- Each such change also scores the whole round again.
- An answer only ever counts as, or waits between, entries of its own prompt's list. For a lone prompt on anything, that's what the host typed. A crowd prompt on anything has only write-ins. An entry never moves to another list.
- A change to a list or an entry alters no closed round's groups or scores. A new name does show in past results.
- Only a host changes a list or a round, apart from closing one that's due. A deleted list and a removed entry stay saved, for the results that name them.

Of scores:
- Each answer scores the points that are given above. Answers in one group score alike, a bigger crowd never scores less, and an answer that waits scores nothing.
- A player's score for a round is the sum of their answers' points. A round's scores list just those who answered, and say exactly how many answers are waiting.
- The all-time leaderboard has everyone who has scored, with the sum of their points in every closed round.

Of the functions that decide. Each is proved by itself. That the app gives it the right input, and saves or shows its answer, is only tested:
- A player's sheet of answers holds only what they sent, and leaves a prompt out only if that's blank.
- An answer is matched by its letters, with or without a leading "the". Choosing between those never takes it further from the list's names, leaving aside numbers in letters, and never changes a name that was typed correctly. A "the" that's set apart is dropped, unless it completes a name exactly.
- Two answers to a prompt that have the same letters are spelled alike. The exception is where just one sets its "the" apart and the letters are near a name, as with "the Ron" and "Theron".
- An answer that has numbers in digits never matches a name that has different ones. It can match a name that has none. Nor is it ever a typo for a name that was found to end with a different number, if either is in letters. Finding those numbers is only tested.
- Grouping puts an answer with its one closest entry, and has it wait if several are closest.
- Write-ins that are spelled alike share a group. At closing, a group's other write-ins are all near the spelling that began it, and two that are near each other and no other share a group. "Near" is as NOTES.md has it, and is the same both ways round.
- A group of write-ins is named by what one of its players typed, and no spelling in it was given more often than theirs.
- A host may move an answer just to another group on its prompt, to a new one, or to an entry of its prompt's list. A removed entry is allowed only if the round's results name it, and a new group only if the answer isn't the only spelling in a group of write-ins.
- Regrouping moves every answer with the chosen spelling, and changes nothing else. Accepting or rejecting a group changes only that.
- A list counts as in use, which stops it being deleted, just if a draft or an open round has a prompt on it.
- A rank is one more than the number of players who are ahead. A round's winners are all who scored most, unless nobody scored. The banner that names them on the results works them out separately, and is only tested.

Of "Answers that matched nothing":
- Each row's text was given as an answer to a prompt on that list. Which rows there are, and that a row's count has just that list's answers, are only tested.
- A host's adding a row succeeds just if the entry and its list are still there, the entry has fewer than 20 nicknames, and the text still matches nothing on that list.
- The text then goes after the entry's other nicknames, and no other entry, list, round or result changes.
- That text then matches that entry and no other. That "Try an answer" shows its name is only tested.

Of what stays hidden:
- A round that a player reads before closing comes with no accepted answers, whether the host picked or typed them. That the app tells a player from a host here, and that no other reply gives them away, are only tested.
- Only two functions can read a player's saved answers. One gives you only your own, and the other gives nothing until the round has closed.
- Other code could still compare those answers with a guess. So seven replies are proved to be the same whatever someone else has on their sheet: your own answers, the list of rounds, the results, the rulings, the entries that a host may rule for, the answers that matched nothing and the leaderboard (src/privacy.stet). After closing, answers are shown from the results' own copy.

The proofs take Stet's store on trust, and say nothing of a call that panics. Apart from the check at a start, they don't cover what an earlier release saved.

## What's only tested

- Which letters an answer has once its case, accents, spaces and punctuation are gone, how its fractions and raised digits are read, which numbers it has and ends with, whether it sets a "the" apart, and that one which is run in, as in "ThePip", is dropped.
- That every entry of the prompt's list, by each of its names and nicknames, is among those that answers are compared with.
- Reading a paste or a host's typed answers, with their limits and their messages, and that names on a list and of lists aren't repeated.
- That a draft accepts only entries of each prompt's list, and can't use a deleted one.
- Counting typos, and how many are forgiven, which decide what's near and what's closest. The count is compared with the textbook algorithm.
- Which write-in begins a group, and which group one joins if it's near several. That's compared with a plain version of the rule.
- That valid answers and rulings are saved, and that a round closes on time, after a restart too, and is grouped by its lists as they are then.
- That a club which was saved before there were lists keeps everything. src/club_before_lists/ has one that the earlier build wrote. A round that closed under earlier rules for grouping keeps its groups and points.
- That "Answers that matched nothing" reads the latest eight closed rounds, has just their write-ins with the right texts, counts and order, and is refused to players. Its rows are compared with the write-ins that closing a round would find, of those that a host could add.
- That a ruling is applied to the answer or the group that the host chose, and that its words name those.
- The leaderboard's last four rounds, and its counts of wins, rounds played and ranks climbed. How the saved results are turned into what the page shows, such as which of two tied spellings names a group, and which moves a host is offered.
- That no other reply gives away a player's answer early, and that none gives away a draft, an accepted answer, how many answers a host typed or an email address. Each scene is played twice with a different secret, and the replies to reads and writes are compared. Closing a round is left out for answers, since it's meant to reveal them. Timing and mail aren't compared.
- The screens, signing in, and what happens with stale screens, races, lost replies and crashes. A usual run tries the six races in only about ten orders each, and `stet test FILE --for 3m` runs them thousands of times.

That only a host can set someone else's name isn't proved, but is checked at each change.

## How large a club it suits

Nothing else is saved while a round is being closed. On one machine that took about 2 seconds for 1,000 players, 12 prompts and 1,400 names and nicknames, with 3 answers in 10 being write-ins. With 2,000 players, 3,300 names and every answer different, it took about 10 seconds, and "Close now" was refused as too much work. A round like it still closed at its closing time.

That time grows with the number of different answers times the number of names on the prompt's list. With 12 prompts and 60 players whose answers all differed, a list of 500 entries with 2 nicknames each took 0.2 seconds. The longest paste, in which each has 20 nicknames of 60 letters, took 2 seconds, and up to 9 in other alphabets. Pasting it or reading it took about 0.1 seconds.

Write-ins are also compared with each other. For 1,000 players and 12 prompts on anything, that took 1 second when they all differed, and about 4 when they were all 60 letters long and nearly the same.

A list's answers that matched nothing are found again after each save, while a host has that list on the screen. For eight such rounds of 60 players that took 0.1 seconds, and 0.5 on the longest paste. For 1,000 players, with 96,000 rows, it took 1.2 seconds. It's slower where names and answers have nearly the same letters: 5,900 different answers such as "Episode 4321" took 2 seconds against 1,500 names like them. The screen doesn't wait for the rows, and still shows the list if they can't be found.

## Finding your way

- src/ is the server. state.stet has the tables and their rules, and access.stet says who may see what. An answer goes through typos, endings, matching, write_ins, grouping and scoring.stet, which are plain functions. lists.stet and entries.stet keep the lists, pasting.stet reads lines of entries, and unmatched.stet finds the answers that a list missed. routes.stet lists the files that the page calls.
- site/src/ is the page, which starts in app.stet. A file's styles are beside it.
- Run `stet prove --thorough` and `stet test --thorough --scripts` before you land a change, and `stet accept` if it changes a saved type.

The page uses Stet's look, data table, sortable list, dialogs, menus, tabs, toasts, tooltips and comboboxes. Some that might have fitted were left. The answer field isn't a combobox, since suggestions would steer the crowd. Rounds and the short lists of scores aren't data tables, since each has one fixed order and no columns to compare. A paste and a prompt's typed answers are plain text areas and not MultiSelect's chips, since a message names a line by its number.

## Putting it online
Stet's pages are experimental.

A club from before there were lists opens as it is. Once this version has saved to it, the earlier one may refuse it, so take a backup first.

For a hosting service, run `stet release --verify --target x86_64-linux-gnu` and then `stet deploy docker`, which adds a Dockerfile and out/backup. Ship everything in out/, and give it these settings. `stet doc DEPLOY BACKUPS` has the rest.
- HOST=0.0.0.0 serves other machines, and PORT is 8080 by default. HOSTS lists the names that people call it by, separated by commas, such as notes.example.com or a router's nas.lan or nas.fritz.box. The server refuses any other, apart from an address or a local name such as localhost.
- STET_BEHIND_PROXY=https says that a proxy in front of it handles TLS. With no proxy, as on a local network, set it to `none`. Passwords and cookies then travel unencrypted.
- DATA is the folder that it saves in, which has to be on a disk that lasts. After the first start, set DATA_THERE=1, so that it won't start empty if that disk is missing. Back it up with `out/backup --from FOLDER --to NEW_FOLDER`, and never with cp.
- ADMIN_EMAIL and ADMIN_PASSWORD add an admin. Use an address that's yours, since its mail can reset the password. If no admin can sign in, a new address adds another.
- SMTP is the mail relay's HOST:PORT, and SMTP_LOGIN is user:password@HOST if it needs a login. MAIL_FROM is the sender's address, and SITE_URL is where a mail's links lead.
