# Reviews

## 2027-01-09, at baf678d
I found three small bugs, and no lost data, panic or way into someone else's game.

### What I tried
- **The built server against a model.** Seven people took 9,000 random steps through 49 reveals, leaving and joining again, with 18 kills and restarts. The people, the choice of setters, the refusals, the scores and the totals all agreed with it. Then 32 people joined and left one game at once, and it never had more than 27.
- **Leaving, through the page.** During a look, at a reveal, as a round starts and just after a restart, with lost and late replies and offline. Back afterward, hidden tabs on each of a game's addresses, a refused press that arrives again later, and a candidate who leaves while the host is choosing.
- **Size.** 26 and 52 copies of 120 words, in Chromium. The slowest screen took under two seconds.
- **Words.** Capitals, apostrophes and numbers in several languages.

### Bugs
**1. Capitals count as mistakes in Turkish.**
- Input: the passage is "İki kedi Irmak kenarında İstanbul'a baktı." Ann is shown it, and hands in "iki kedi ırmak kenarında istanbul'a baktı". Bo hands in the passage exactly. Hal gives both copies the original as their parent.
- Right: 0 changes, and a score of 0. The two differ only in capitals and a full stop, and NOTES.md and the writing desk both say "Capitals and punctuation don't count".
- Seen: "ann copied the original, with 3 changes", which are İki → iki, Irmak → ırmak and İstanbul'a → istanbul'a. Hal's score is 3. An English passage that names İzmir would meet the same pair of letters.

**2. A decimal point at the start of a number doesn't count.**
- Input: the passage is "Add .5 grams of salt", and Ann's copy of it is "Add 5 grams of salt".
- Right: 1 change. NOTES.md says that a decimal mark counts, and the amount is ten times as much.
- Seen: "ann copied the original, with 0 changes", and the link adds nothing to the score.

**3. A text that was put away offline comes back on another device, if its reader leaves and joins again.** It's rare, and she gets no more than the rest of her look.
- Input: a look lasts 60 seconds, and Di has the game open on a laptop and a phone. On the laptop she presses "Show me the text", goes offline and presses "I have it. Put it away". On the phone she leaves the game. The laptop comes back online, and says that she isn't in the game. Ten seconds later she joins again on the phone.
- Right: the phone doesn't show the text. NOTES.md says that it stays away "on the player's other devices once the page has reached the server", as it does if she doesn't leave.
- Seen: the phone shows the text again.

### For the owner to decide
I saw each of these. Most are in README.md's Limits or in NOTES.md already.
- **Should a wide tree fill its card at the reveal?** With 14 copies on a screen 1,280 pixels wide, the true tree was drawn 300 pixels wide in a card of 1,134, with names about 5 pixels high. With 26 they can't be read at all. It does have zoom buttons.
- **Should someone who has left win a round?** Ann finished a tree and left, and the reveal put her first. She isn't in the totals, and nobody there gets that win.
- **Should a game outlast an absent host?** Two days on, nobody else could end round 1's copying, or choose a setter after a reveal.
- **Should round 1 have a way out?** If one of two players leaves without handing in, the copying can't end and the round can't be called off. The host has to find another player or delete the game.
- **Should an outage cost a look?** The server went down for 40 seconds just as Di pressed "Show me the text". She never saw it, and was asked to write it from memory.
- **May leaving show who was at a desk?** Bo's wait ended as Di left, and came back as she joined again. So he can tell that she has the only desk, and is copying the original.
- **Should two people in a game have the same name?** The host's choice of a setter then lists "ann" twice, with nothing to tell them apart.
- **Should these be the same word?** Each pair counts as a change: "0,125" and "0.125", "1,00,000" and "100000", and Ukrainian "мʼяч" with the apostrophe U+02BC and with the plain one.

## 2027-01-09, at 9abfc8f
This review looked where the one above didn't. I found four bugs, all in the page, and no wrong score, lost copy, panic or way into someone else's game.

### What I tried
All of it was on the built server, with Chromium for the page.
- **The look and the desk.** Second taps and clicks, reloads on a slow line, and a tab that's closed offline. Fast typing, Korean input and undo, with two tabs open.
- **Trees and rounds.** 12 copies by mouse, touch and keyboard, and sorted standings. A setter who is replaced, Back between rounds, and odd addresses.
- **Odd text.** Hebrew, Arabic, verse, and HTML in names and titles. In 70 games of random Unicode, the page's score and its list of changes agreed with the server's score. 3,000 calls with odd arguments caused no panic.
- **Accounts.** Signing up when invited, inviting a member, and disabling the chosen setter.
- **The data folder.** A second server is refused, and so is a damaged journal. One that's cut short after a crash opens without its end, and the log says so.

### Bugs
**1. On a phone, a second tap on "Show me the text" can throw away the one look.**
- Input: the screen is 390 by 800, the passage is the suggested "On the third night of the frost…", and a look lasts 30 seconds. Replies take a second. Ann taps "Show me the text", gets no text, and taps the same spot again 1.1 seconds after her first tap.
- Right: she gets her 30 seconds. Both taps were meant to show the text, and NOTES.md gives her no other look.
- Seen: the text shows for about a tenth of a second, and she's told "Now write it from memory". "I have it. Put it away" had just appeared under her finger. Six of the eight suggested passages do this, and so do two taps 0.6 seconds apart on a fast line. Taps within half a second, or before the reply, do no harm.

**2. In Hebrew and Arabic, a change is shown backward, and so is the lineup.**
- Input: the passage is "החתול השחור אכל דג גדול בבוקר", and Ann's copy has "הכלב" (the dog) for its first word, "החתול" (the cat).
- Right: the arrow points from the cat to the dog, and each row of the lineup reads as its version does. NOTES.md says that a row spells its version, and README.md's Limits only warn of languages without spaces.
- Seen: the cat is drawn on the right of the "→", so the arrow says that the dog became the cat. Which way a mistake went is just what the players have to work out. In "Lined up", the first word is on the left, so every row reads from its end to its start, even in a browser that's set to Hebrew. An Arabic passage's arrows were backward too.

**3. A setter who has been replaced isn't told that the round has started, and her warning goes away.**
- Input: Hal chooses Ann for round 2, and she begins to type her passage. He chooses Bo instead, and she's warned "You aren't the host's choice for this round now". Bo starts round 2.
- Right: her screen says that round 2 has started, or takes her to it. NOTES.md says that anyone who isn't reading a reveal is taken to the newest round.
- Seen: the warning disappears, and her screen is just as it was while she was the choice, with "Start round 2". It stayed so through all of round 2, in which she made no copy, and after Hal chose her for round 3. Only pressing the button told her "bo has already started round 2".

**4. The text outstays its look, with the clock stopped, while the page is loading.** It takes a hard reload, or a browser that hasn't been to the site.
- Input: a look lasts 10 seconds. With 5 left, Ann does a hard reload at 400 kbit/s, and her connection drops once the text is back on the screen.
- Right: it goes within 5 seconds. NOTES.md says that a reload shows the text "with the clock still running", and that nothing stops the clock.
- Seen: half a minute later the text is still there, with the clock at "5 s" and the notice "This page did not load fully". Opening the game on a new device and pressing the browser's Stop does the same, with no drop. On a very slow line that stayed up, 4 seconds of a look became 18. An ordinary reload added less than a second.

### For the owner to decide
I saw each of these.
- **Should verse keep its lines?** A four-line rhyme is shown to its reader as one line: "The goose is gray The map is torn The abbot sleeps Until the morn".
- **Should unrelated mistakes share a color?** There are six colors, and a game of 12 copies had more than 12 groups of shared mistakes. One that ten copies had and one that three had were the same orange, in the same rows.
- **Should the list of parents scroll by itself?** With 12 copies on a screen of 1,280 by 800, the card stays put beside the lineup, with the choices from G on and "I'm done" below the window.
- **Should a minus sign or a currency count?** "-5 degrees" and "5 degrees" are the same, and so are "£5" and "$5", as NOTES.md says.
- **Should the full stops in an abbreviation count?** "We left the U.S. at six a.m. sharp" is 4 changes from "We left the US at six am sharp", though the desk says that punctuation doesn't count.
- **Should a disabled account stay in its games?** After an admin disabled Ann, she was still in the list of people and the choice of setters, and still chosen to set the next round. Nothing tells the host that she can't sign in.
