# Match the Fandom

This is a web app for a fan club's weekly guessing game. A host posts a round of prompts, such as "Name the best sidekick", and players type answers that stay hidden until the round closes. The app then groups the answers, forgiving small typos, and a leaderboard adds up the points.

There are two kinds of prompt:
- A **crowd prompt** rewards matching other people. You score 5 for being in the biggest group, or in any that tie for it, 2 for any other match, and 0 for matching nobody.
- A **lone prompt** rewards being right and alone. You score 5 if nobody else gave your answer and the host accepts it, and otherwise 0.

A host keeps lists of names and nicknames: the series' cast, and any others that they make, such as its episodes. A prompt is answered from one of those lists, or with anything. An answer counts as the entry that it's closest to, and waits for the host's ruling if several are equally close. An answer that matches nothing is a **write-in**, and is grouped with others like it. Each list's screen shows a host its recent write-ins, as "Answers that matched nothing", so that they can be added as nicknames. NOTES.md has the rest of the rules.

## Playing a first round

You need Stet, and Node 22.15 or later. Start the server in this folder:

    ADMIN_EMAIL=you@example.com ADMIN_PASSWORD='a long password' stet run --watch

1. Open http://127.0.0.1:8081, and sign in with that address and password. You're the club's admin and its first host.
2. Press "Try a sample series", which adds a cast, a list of episodes and a draft round. Then press "Post round".
3. Hosts don't play, so open the same address in a private window, and press "Create an account". Join as Ann, with any email address. The code that you're asked for is printed in the terminal, in place of being mailed.
4. Press "Play now", answer "Name the best sidekick" with `Pip`, and press "Save answers". Then press Ann's name at the top, and "Sign out".
5. Do the same for three more players. Bo answers `pip toliver`, Cy answers `Mora` and Di answers `Mara`.
6. The round would close by itself in a week. To close it early, press "Close now" in the host's window, and then "Close and reveal".
7. Read the results. Ann and Bo both count as Pip Tolliver, and score 5 each. Di is alone with Mara Quill, and scores 0. Cy's answer waits, since it's one typo from both Mara Quill and Mira Quill.
8. Press "Count “Mora” as Mara Quill". The round is scored again, and its two groups now tie for biggest.
9. Press "Leaderboard". All four players share first place, with 5 points each.

For your own series, add or paste its characters under "Cast & lists", and then press "New round" under "Rounds".

## Where grouping can be wrong

A host can mend most mistakes by moving an answer, but nothing points them out.

**A different word can pass for a typo,** as "Dog" does for a listed "Log".

**A run-in "the" is a guess,** since "ThePip" and "Theo" look alike. A player avoids it by typing "the" as a word.
- A word that only begins with those letters can lose them, so "Theory" counts for a Rory.
- A real "the" can be kept, so "TheActor" counts for a Hector, and "Therin" goes to Theron without waiting against a Ron.
- The write-in "TheSeagull" joins "seagull" but not "seagul". "theme" joins "me", which parts it from "The theme".
- "Answers that matched nothing" makes the same guess over all of its rounds. If a row shows "TheSeagull" and also counts "seagull", adding it leaves a row for "seagull".

**A number in letters is only read as a whole last word,** up to XX or twenty. So a different number can still pass for a typo in these cases:
- It's run in. "SeasonII" joins "Season III", and "Storm Part2" counts as "Storm Part I", unless someone who spelled theirs alike set the number apart. "Try an answer" can't know of them.
- It's in mid-answer, as in "Henry V Returns" and "Henry VI Returns".
- It's larger, an ordinal or in another language, as in "Part XXI" and "Part XXII".
- A third write-in without a number is near both, and begins their group. "Season Fine" joins up "Season Five" and "Season Nine", and a plain "Season" joins up "Season II" and "Season IV".

The same number in another form is only matched if it's within a small typo. So "Storm Part 2" counts as a listed "Storm Part II", but "Storm Part Two" needs a nickname.

**A host can't split answers that are "spelled alike",** since a ruling moves them all. Those are answers to one prompt that differ only in these ways:
- They differ in case, accents, spaces or punctuation, as "Rosé" and "rose" do, or "C++" and "C". An emoji beside letters doesn't count either.
- They differ in the punctuation in or before a number, as "1.12" and "11.2" do, or "-1" and "1".
- Their digits are written differently, as in "Alien³" and "Alien 3", or "9¾", "9 3/4" and "934". A sign that Unicode gives no plain form, such as "❶", counts as punctuation.
- One had a leading "the" that was dropped, as with "The Who" and "who", or "theme" and "me".

## What's proved

These hold for every change that the app saves, and are also checked as it saves them:
- Only you can change your answers, and only before the closing time. Only a host changes a list or a round, apart from closing one that's due.
- A posted round's prompts don't change, and a closed round doesn't reopen.
- Closing gives a round its scores and its results, which have just the answers that were saved. An answer only counts as an entry of its own prompt's list.
- After that, only a host can move answers or change what's accepted. Each such change is recorded as a ruling and scores the whole round again, and none splits answers that are spelled alike.
- No change to a list alters a closed round's groups or scores.

These are proved of the functions that decide. That the app gives those the right input, and saves or shows their answers, is only tested.
- An answer goes to its one closest entry, and waits if several are closest. If it has digits, it never matches a name that has different ones. Nor does it pass for a typo of a name that was found to end with a different number, if either is in letters.
- Two write-ins that are near each other and no other share a group at closing. A group of write-ins is named by a spelling that was given at least as often as any other in it.
- Each answer scores the points given above, so answers in one group score alike. A round's scores and the all-time leaderboard add those up.
- A host can move an answer just where NOTES.md allows, and a move changes no other spelling's group.
- A row of "Answers that matched nothing" shows an answer that was given for that list. Adding it changes only one entry's nicknames, and its text then matches just that entry.

These are proved of what stays hidden:
- A round that a player reads before closing comes with no accepted answers. That the app tells a player from a host here is only tested.
- Only two functions can read a player's saved answers. One gives you just your own, and the other gives nothing until the round has closed. The seven replies in src/privacy.stet are the same whatever someone else has on their answer sheet.

The proofs take Stet's store on trust, and say nothing of a call that panics. Of what an earlier release saved, a start only checks that just the closed rounds have scores and results.

## What's only tested

- Finding an answer's letters and numbers, dropping a run-in "the" and counting typos are only tested. So is whether every name on a list is among those that answers are compared with.
- The order in which write-ins are grouped, and which rows "Answers that matched nothing" has, are compared with slow, plain versions of their rules.
- Tests cover pastes, drafts, limits and messages, that valid answers and rulings are saved, and that a round closes on time. They also cover how ties in naming a group are broken, and the leaderboard's last four rounds and its other columns.
- To test that no other reply gives away an answer, a draft or an email address, a scene is played twice with different secrets. Timing and mail aren't compared.
- Scenes test the screens, signing in, stale screens, races, lost replies and crashes, and that a club saved by an earlier build keeps everything. A usual run tries each race in only about ten orders, and `stet test FILE --for 3m` tries many more.
- That only a host can set someone else's name is checked at each change, but isn't proved.

## How large a club it suits

Nothing else is saved while a round is being closed. That takes a fraction of a second for 60 players and 12 prompts, and a few seconds for 1,000 players. With about 2,000 players, or a list of thousands of very long names, "Close now" can be refused as too much work. Such a round still closes at its closing time.

## Finding your way

The server is in src/. Its tables and their rules are in state.stet, access.stet says who may see what, and routes.stet lists the files that the page calls. At closing, an answer is read by reading.stet, and matched to its prompt's list by matching.stet or grouped by write_ins.stet. Then grouping.stet puts those together, and scoring.stet gives the points. The page is in site/src/, and starts in app.stet. AGENTS.md says how to make a change.

The page uses Stet's look, data table, sortable list, dialogs, menus, tabs, toasts, tooltips and comboboxes. Some that might have fitted were left. The answer field isn't a combobox, since suggestions would steer the crowd. Rounds and the short lists of scores aren't data tables, since each has one fixed order and no columns to compare. A paste and a prompt's typed answers are plain text areas and not MultiSelect's chips, since a message names a line by its number.

## Putting it online

Stet's pages are experimental.

Anyone with an email address can join, so one person with two addresses could match themselves. To have hosts invite everyone, change share/joining.stet. If an invitation can't be delivered, that person is still listed as invited, and only the server's log says so. Admins give roles on the People screen, and can demote or disable each other.

A club from before there were lists opens as it is. Once this version has saved to it, the earlier one may refuse it, so take a backup first.

For a hosting service, run `stet release --verify --target x86_64-linux-gnu` and then `stet deploy docker`, which adds a Dockerfile and out/backup. Ship everything in out/, and give it these settings. `stet doc DEPLOY BACKUPS` has the rest.
- HOST=0.0.0.0 serves other machines, and PORT is 8080 by default. HOSTS lists the names that people call it by, separated by commas, such as notes.example.com or a router's nas.lan or nas.fritz.box. The server refuses any other, apart from an address or a local name such as localhost.
- STET_BEHIND_PROXY=https says that a proxy in front of it handles TLS. With no proxy, as on a local network, set it to `none`. Passwords and cookies then travel unencrypted.
- DATA is the folder that it saves in, which has to be on a disk that lasts. After the first start, set DATA_THERE=1, so that it won't start empty if that disk is missing. Back it up with `out/backup --from FOLDER --to NEW_FOLDER`, and never with cp.
- ADMIN_EMAIL and ADMIN_PASSWORD add an admin. Use an address that's yours, since its mail can reset the password. If no admin can sign in, a new address adds another.
- SMTP is the mail relay's HOST:PORT, and SMTP_LOGIN is user:password@HOST if it needs a login. MAIL_FROM is the sender's address, and SITE_URL is where a mail's links lead.
