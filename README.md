# Match the Fandom

A fan club's weekly guessing game. A host keeps the series' cast and posts a round of prompts, and players type hidden answers. At closing the app groups the answers by character, forgiving small typos. Some prompts reward matching the crowd, and others being right and alone. The host rules on answers that could be either of two characters, and a leaderboard adds it all up. NOTES.md has the rules.

## Starting it

    ADMIN_EMAIL=you@example.com ADMIN_PASSWORD='a long password' stet run --watch

Open http://127.0.0.1:8081 and sign in as that admin, who is the first host. Add your characters, or press "Try a sample series", and post a round. Hosts don't play, so create a second account to answer it. Its code is printed in the terminal, in place of being mailed. `stet run --watch` and `stet test` need Node 22.15 or later.

Anyone with an email address can join, so one person with two addresses could match themselves. To have hosts invite everyone, change share/joining.stet. Admins give roles on the People screen, and can demote or disable each other.

## What's proved

Of every mutation and job, by the rules in src/state.stet:
- Only a player can change their own answers, and only before the closing time.
- A posted round's prompts don't change, and a closed round doesn't reopen. A posted round can be taken back only while it has no answers.
- Results are saved only for a closed round. Only a host can change them after that, and never who answered what.
- A round's saved scores are worked out again whenever its groups change.
- Only a host changes the cast or a round, apart from closing one that's due. A saved ruling names its host and is never changed.

Of the functions that decide:
- Each answer scores what NOTES.md says. Answers in one group score alike, a bigger crowd never scores less, and an answer that waits scores nothing. A player's round is the sum of their answers, and their total is the sum of the rounds that are counted.
- Grouping puts an answer with its one closest character, and has it wait if several are closest. It loses and changes no answer.
- Regrouping moves every answer with the chosen spelling, and no other.
- Only two functions can read a player's saved sheet of answers. One gives a user nothing unless they own the sheet, and the other gives nothing until the round has closed.

The proofs take Stet's store on trust, and say nothing of a call that panics.

## What's only tested

- Counting typos, which decides who is closest, and grouping write-ins. The count is compared with the textbook algorithm.
- That closing hands every saved answer to the grouping, on time and after a restart, and that each ruling is put on record.
- Which rounds the leaderboard counts, and its ranks and wins.
- That no reply gives away a draft, an accepted answer or another player's answer early. Each scene is played twice with a different secret, and the replies are compared.
- The screens, signing in, and what happens with stale screens, races, lost replies and crashes.

## Finding your way

- src/ is the server. state.stet has the tables and their rules, and access.stet says who may see what. An answer goes through typos, matching, grouping and scoring.stet, which are plain functions. routes.stet lists the files that the page calls.
- site/src/ is the page, which starts in app.stet. A file's styles are beside it.
- Run `stet prove --thorough` and `stet test --thorough --scripts` before you land a change, and `stet accept` if it changes a saved type.

The page uses Stet's look, data table, sortable list, dialogs, menus, tabs, toasts, tooltips and comboboxes. Two that might have fitted were left. The answer field isn't a combobox, since suggestions would steer the crowd. Rounds and the short lists of scores aren't data tables, since each has one fixed order and no columns to compare.

## Putting it online
Stet's pages are experimental.

For a hosting service, run `stet release --verify --target x86_64-linux-gnu` and then `stet deploy docker`, which adds a Dockerfile and out/backup. Ship everything in out/, and give it these settings. `stet doc DEPLOY BACKUPS` has the rest.
- HOST=0.0.0.0 serves other machines, and PORT is 8080 by default. HOSTS lists the names that people call it by, separated by commas, such as notes.example.com or a router's nas.lan or nas.fritz.box. The server refuses any other, apart from an address or a local name such as localhost.
- STET_BEHIND_PROXY=https says that a proxy in front of it handles TLS. With no proxy, as on a local network, set it to `none`. Passwords and cookies then travel unencrypted.
- DATA is the folder that it saves in, which has to be on a disk that lasts. After the first start, set DATA_THERE=1, so that it won't start empty if that disk is missing. Back it up with `out/backup --from FOLDER --to NEW_FOLDER`, and never with cp.
- ADMIN_EMAIL and ADMIN_PASSWORD add an admin. Use an address that's yours, since its mail can reset the password. If no admin can sign in, a new address adds another.
- SMTP is the mail relay's HOST:PORT, and SMTP_LOGIN is user:password@HOST if it needs a login. MAIL_FROM is the sender's address, and SITE_URL is where a mail's links lead.
