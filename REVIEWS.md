# Reviews

## 2027-01-09, at baf678d
I found three small bugs, and no lost data, panic or way into someone else's game.

### What I tried
- **The built server against a model.** Seven people took 9,000 random steps through 49 reveals, leaving and joining again, with 18 kills and restarts. The people, the choice of setters, the refusals, the scores and the totals all agreed with it. Then 32 people joined and left one game at once, and it never had more than 27.
- **Leaving, through the page.** During a look, at a reveal, as a round starts and just after a restart, with lost and late replies and offline. Back afterward, hidden tabs on each of a game's addresses, a refused press that arrives again later, and a candidate who leaves while the host is choosing.
- **Size.** 26 and 52 copies of 120 words, in Chromium. The slowest screen took under two seconds.
- **Words.** Capitals, apostrophes and numbers in several languages.

### Bugs
**1. Capitals count as mistakes in Turkish.**
- Input: the passage is "İki kedi Irmak kenarında İstanbul'a baktı." Ann is shown it, and hands in "iki kedi ırmak kenarında istanbul'a baktı". Bo hands in the passage exactly. Hal gives both copies the original as their parent.
- Right: 0 changes, and a score of 0. The two differ only in capitals and a full stop, and NOTES.md and the writing desk both say "Capitals and punctuation don't count".
- Seen: "ann copied the original, with 3 changes", which are İki → iki, Irmak → ırmak and İstanbul'a → istanbul'a. Hal's score is 3. An English passage that names İzmir would meet the same pair of letters.

**2. A decimal point at the start of a number doesn't count.**
- Input: the passage is "Add .5 grams of salt", and Ann's copy of it is "Add 5 grams of salt".
- Right: 1 change. NOTES.md says that a decimal mark counts, and the amount is ten times as much.
- Seen: "ann copied the original, with 0 changes", and the link adds nothing to the score.

**3. A text that was put away offline comes back on another device, if its reader leaves and joins again.** It's rare, and she gets no more than the rest of her look.
- Input: a look lasts 60 seconds, and Di has the game open on a laptop and a phone. On the laptop she presses "Show me the text", goes offline and presses "I have it. Put it away". On the phone she leaves the game. The laptop comes back online, and says that she isn't in the game. Ten seconds later she joins again on the phone.
- Right: the phone doesn't show the text. NOTES.md says that it stays away "on the player's other devices once the page has reached the server", as it does if she doesn't leave.
- Seen: the phone shows the text again.

### For the owner to decide
I saw each of these. Most are in README.md's Limits or in NOTES.md already.
- **Should a wide tree fill its card at the reveal?** With 14 copies on a screen 1,280 pixels wide, the true tree was drawn 300 pixels wide in a card of 1,134, with names about 5 pixels high. With 26 they can't be read at all. It does have zoom buttons.
- **Should someone who has left win a round?** Ann finished a tree and left, and the reveal put her first. She isn't in the totals, and nobody there gets that win.
- **Should a game outlast an absent host?** Two days on, nobody else could end round 1's copying, or choose a setter after a reveal.
- **Should round 1 have a way out?** If one of two players leaves without handing in, the copying can't end and the round can't be called off. The host has to find another player or delete the game.
- **Should an outage cost a look?** The server went down for 40 seconds just as Di pressed "Show me the text". She never saw it, and was asked to write it from memory.
- **May leaving show who was at a desk?** Bo's wait ended as Di left, and came back as she joined again. So he can tell that she has the only desk, and is copying the original.
- **Should two people in a game have the same name?** The host's choice of a setter then lists "ann" twice, with nothing to tell them apart.
- **Should these be the same word?** Each pair counts as a change: "0,125" and "0.125", "1,00,000" and "100000", and Ukrainian "мʼяч" with the apostrophe U+02BC and with the plain one.
