# Reviews

## 2027-01-08, of baa8d35

I found one bug, in what the results show. I found no wrong score, lost data, leak or panic.

### What I tried
- **The built server,** with 120 players and ten rounds of 12 prompts full of random typos. Each answer's entry or tie, the points, the leaderboard and 1,512 rows of "Answers that matched nothing" agreed with a model written apart from the code. Saves raced "Close now", opposite rulings raced each other, and nicknames raced for one row and for the 20th place.
- **Strangers, repeats and restarts:** a visitor's and a player's calls to what's for hosts, a repeated call, a kill with a round falling due, a second server on the same data, and a journal cut short, which it refused to start on.
- **The page,** in scenes and in Chromium: two hosts on one draft or entry, one player in two tabs, reloads, a lost reply, a round closed or taken back during typing, a closing time that the clocks skip, invitations, a phone's width and 900 random steps.
- **Odd text and sizes:** other alphabets, emoji, punctuation alone, markup, repeated nicknames, and lists of two of the longest pastes.

### Bug
**1. A group of write-ins can be named after an answer that fewer of its players gave.**
- Input: a crowd prompt on anything is answered "Mouse", "mouse" and "House", and the round closes.
- Right answer: the group of three is called "Mouse" or "mouse". Two of the three gave that, and NOTES.md says that case makes no difference to an answer, and that a write-in joins the commoner one.
- What it did: the results show "3 House +5 each" as the winning answer. The host's "Move" dialog offers "House (3)", and moving "Rope" there is recorded for good as "Admin counted “Rope” as House."
- Likewise "Seagull", "seagull", "SEAGULL!", "the seagull" and one "Beagull" are called "Beagull". On a lone prompt, "Sextant", "Sextant!" and "Extant" ask the host to accept "Extant". The points are right in each case.

### For the owner to decide
I saw each of these. They look deliberate, or the documents name them, but they can cost a player points. A host can mend 2 to 4 with a ruling, but nothing points them out.
1. **A player who is made a host can make their own wrong answer right, with no ruling on record.** Bo answered "Skipper" to a lone prompt, was made a host, read that it accepts Pip Tolliver, gave Pip that nickname and closed the round. Bo scored 5, and the round shows no ruling. NOTES.md allows for such a host by showing every ruling, but changes to a list aren't shown.
2. **A write-in doesn't always join a commoner one that's a typo away,** though NOTES.md says that it does. "Hamok" joins two "Hamock"s and scores 5. If three others answer "Hammock", it's left alone and scores 0. A test rules out such chains, so NOTES.md may be what should change.
3. **A different answer can pass for a typo.** "Dog" scores 5 on the sample's "something in the captain's cabin", as the nickname "Log", and beside a real "Logbook" both score 0. "Season Five" is grouped with "Season Nine", and "Henry VII" with "Henry VIII". "Homecoming 3" counts as a listed "Homecoming", and "The Storm, Part II" as "The Storm, Part I".
4. **A run-in "the" is guessed wrongly,** as README.md says. "Theory" scored 5 as Rory, "TheActor" scored 5 as Hector, and "Therin" went to Theron without waiting against a Ron. Adding the row "TheSeagull" left one for "seagull".
5. **Some different answers can never be split,** as README.md says. "C++" and "C", "-1" and "1", and "theme" and "me" each scored 5 as a match.
6. **A player can pass for someone else.** One renamed herself "Admin". Joining needs only an address, so one person can also play twice and match themselves.
7. **A very large list can refuse "Close now".** With 1,000 entries of 21 long Greek names each, 60 players and 12 prompts, it was refused after 10 seconds. The round still closed by itself, and the list's rows took 12 seconds. No ordinary list comes near this.

### Blemishes
- An answer that begins with the right-to-left override U+202E reverses its players' names in the results, so "fan1" reads "1naf".
- If another host posts a draft that I'm editing, the error page shows my unsaved text twice.
