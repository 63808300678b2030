# Reviews

## 2027-01-08, of baa8d35

I found one bug, in what the results show. I found no wrong score, lost data, leak or panic.

### What I tried
- **The built server,** with 120 players and ten rounds of 12 prompts full of random typos. Each answer's entry or tie, the points, the leaderboard and 1,512 rows of "Answers that matched nothing" agreed with a model written apart from the code. Saves raced "Close now", opposite rulings raced each other, and nicknames raced for one row and for the 20th place.
- **Strangers, repeats and restarts:** a visitor's and a player's calls to what's for hosts, a repeated call, a kill with a round falling due, a second server on the same data, and a journal cut short, which it refused to start on.
- **The page,** in scenes and in Chromium: two hosts on one draft or entry, one player in two tabs, reloads, a lost reply, a round closed or taken back during typing, a closing time that the clocks skip, invitations, a phone's width and 900 random steps.
- **Odd text and sizes:** other alphabets, emoji, punctuation alone, markup, repeated nicknames, and lists of two of the longest pastes.

### Bug
**1. A group of write-ins can be named after an answer that fewer of its players gave.**
- Input: a crowd prompt on anything is answered "Mouse", "mouse" and "House", and the round closes.
- Right answer: the group of three is called "Mouse" or "mouse". Two of the three gave that, and NOTES.md says that case makes no difference to an answer, and that a write-in joins the commoner one.
- What it did: the results show "3 House +5 each" as the winning answer. The host's "Move" dialog offers "House (3)", and moving "Rope" there is recorded for good as "Admin counted “Rope” as House."
- Likewise "Seagull", "seagull", "SEAGULL!", "the seagull" and one "Beagull" are called "Beagull". On a lone prompt, "Sextant", "Sextant!" and "Extant" ask the host to accept "Extant". The points are right in each case.

### For the owner to decide
I saw each of these. They look deliberate, or the documents name them, but they can cost a player points. A host can mend 2 to 4 with a ruling, but nothing points them out.
1. **A player who is made a host can make their own wrong answer right, with no ruling on record.** Bo answered "Skipper" to a lone prompt, was made a host, read that it accepts Pip Tolliver, gave Pip that nickname and closed the round. Bo scored 5, and the round shows no ruling. NOTES.md allows for such a host by showing every ruling, but changes to a list aren't shown.
2. **A write-in doesn't always join a commoner one that's a typo away,** though NOTES.md says that it does. "Hamok" joins two "Hamock"s and scores 5. If three others answer "Hammock", it's left alone and scores 0. A test rules out such chains, so NOTES.md may be what should change.
3. **A different answer can pass for a typo.** "Dog" scores 5 on the sample's "something in the captain's cabin", as the nickname "Log", and beside a real "Logbook" both score 0. "Season Five" is grouped with "Season Nine", and "Henry VII" with "Henry VIII". "Homecoming 3" counts as a listed "Homecoming", and "The Storm, Part II" as "The Storm, Part I".
4. **A run-in "the" is guessed wrongly,** as README.md says. "Theory" scored 5 as Rory, "TheActor" scored 5 as Hector, and "Therin" went to Theron without waiting against a Ron. Adding the row "TheSeagull" left one for "seagull".
5. **Some different answers can never be split,** as README.md says. "C++" and "C", "-1" and "1", and "theme" and "me" each scored 5 as a match.
6. **A player can pass for someone else.** One renamed herself "Admin". Joining needs only an address, so one person can also play twice and match themselves.
7. **A very large list can refuse "Close now".** With 1,000 entries of 21 long Greek names each, 60 players and 12 prompts, it was refused after 10 seconds. The round still closed by itself, and the list's rows took 12 seconds. No ordinary list comes near this.

### Blemishes
- An answer that begins with the right-to-left override U+202E reverses its players' names in the results, so "fan1" reads "1naf".
- If another host posts a draft that I'm editing, the error page shows my unsaved text twice.

## 2027-01-08, of 416969a

A second review of the same code, which looked where the first didn't. I found two bugs: points that depend on the alphabet, and a host's lost typing. I found no leak or panic.

### What I tried
- **Grouping:** write-ins that are given equally often, or are near two groups, and fractions, raised digits and more scripts.
- **Accounts and mail,** with the built server and a small mail relay that refused, put off or hung on some addresses. I invited odd addresses, members and people who outrank the host, and set ADMIN_EMAIL to a member's address.
- **A shared device,** in Chromium: signing out online and offline, Back afterward, a session that ends, and the next person signing in. None showed the last person's answers or draft.
- **The page:** Back under an open dialog, typing during a slow save, reordering and removing prompts and then reloading, a 13th prompt, double clicks on rulings, commas and quotes in a nickname, three time zones and long names on a phone.
- **A large round,** of 1,000 players and 12 prompts. Its results opened in Chromium in about 4 seconds, and a ruling took about 1.
- **An upgrade** from a build before there were lists, with a round falling due in between. Also `stet run --watch` and `stet release`, which passed. This machine lacks the extra tools for `--verify` and `stet deploy docker`, so **those and backups are still untried.**

### Bugs
**1. Whether a write-in's typo is forgiven can depend on where it falls in the alphabet.**
- Input: on a crowd prompt on anything, one player answers "Rope" and another "Roope". On another such prompt they answer "Rope" and "Roppe".
- Right answer: both pairs score the same. Each is one word and the same slip, a doubled letter, given once each. SPEC.md says that small typos are forgiven, so that's 5 each. NOTES.md speaks only of joining a commoner write-in, and if that's meant strictly, both pairs should score 0.
- What it did: "Rope" and "Roppe" were grouped and scored 5 each. "Rope" and "Roope" were left apart and scored 0, with nothing to tell the host.
- It changes other players' points too. Beside three "Tent"s, two "Rope"s and two "Roppe"s score 5 and the "Tent"s 2. With two "Roope"s instead, the "Tent"s score 5 and the other four 2.
- Longer words are affected too. "Lantern", "Lantrn" and "Lanters" all score 5. Of "Lantern", "Lanern" and "Lanterm", the last scores 0, though it's also one typo from "Lantern".

**2. A round that a host is writing is erased if their session ends while they're away.**
- Input: a host who signed in 29 days ago types a prompt on "New round", and closes the tab. They come back 36 hours later and sign in again, since a session lasts 30 days however much it's used. Nobody signs out, and nobody else uses the device.
- Right answer: the prompt is still there, as it is if they come back after 12 hours. NOTES.md says that what a host has typed "stays on their device until they save it, cancel or sign out".
- What it did: the form was empty, with no way to get the text back. The page said only "Your last change may not have been saved before you left. Please check."
- The same happened in Chromium when the host changed their password on another device in between. If this is wanted for the sake of shared devices, NOTES.md should say so.

### For the owner to decide
1. **A write-in joins the commoner group even when another is nearer.** With three "Notebook"s and two "Cookbook"s, "Nookbook" goes to "Notebook", two typos away, and not to "Cookbook", one away. So the "Cookbook"s score 2, where they'd have tied for 5.
2. **"A group of its own" takes away an accepted write-in's points.** A host accepted a lone "Skipper", which scored 5, and then chose that for it, which is offered though it's already alone. It became "Not accepted" and scored 0. The rulings still say "accepted Skipper", and show no rejection.
3. **Fractions and raised digits are dropped.** "Platform 9¾", "Platform 9½" and "Platform 9" are one answer, as are "Alien³" and "Alien". They scored 5 as matches. Being spelled alike, they can't be split, and README.md's list of such answers doesn't have them.
4. **The word "the" can part two players.** "The theme" and "theme" are one answer by NOTES.md, but if a third player answers "me", then "theme" joins that and scores 5, and "The theme" scores 0. This follows from the guess that README.md describes.
5. **A host isn't told when an invitation can't be sent.** One to an address that the relay refused, and one to "zoë@example.com", were both taken and listed as invited, but neither was delivered. Only the server's log says that it gave up.
