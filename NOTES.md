# Notes

## Open questions
The brief is silent on these. Each says what the app does today.
- **Who wins?** A tree with the lowest score needn't be the true one. So the standings go by how many parents are right, and the lower score breaks a tie.
- **What is a word?** A run of letters and numerals. Capitals and punctuation don't count, so "Don't" is "dont", "well-known" is "well known" and "1,000" is "1000". Accents do count, and so does a decimal mark: "3.5" is "3,5" but not "35", and "1.000" isn't a thousand. Symbols such as &, £, % and a minus sign are taken for punctuation. Languages that are written without spaces won't play well.
- **What is "just once"?** One timed look. Its clock starts when the server hears, so a bad connection costs a few seconds of it, and an outage can cost it all. A reload during it shows the same text with the clock still running. No app can stop a photograph, or a second account.
- **What if the host never comes back?** Nobody else can move the game on, so it stays where it is.
- **How secret is a parent?** The app tells nobody, not even the host or the copyist, but people can work some out. Hiding the first case below would mean giving up the desks.
  - Whoever looks before any copy is in reads the original, and may know it. The waiting screen shows when every desk is taken, so a player who was there from the start and never saw that knows that they're first. So does the only player in a game, and so may one who watches the only desk's time run out.
  - A player knows their own copy in the lineup, and may recognize the text that they read. With two players, each also knows who wrote the other copy.
  - A host who watches can tell who went first, though not which copy is theirs.
- **Should the host compete?** They can win like anyone else, though they alone saw the order of the turns. They could be left out of the standings.
- **Should the suggested passages be secret?** There are eight, and anyone can read them at /host or in the page's script, even in the middle of writing a copy. Only a host's own passage is private. The suggestions could go, or come from a much longer list on the server.
- **Which of several equally short ways should the lineup mark?** It takes a deletion or an insertion first. So if "grey goose" becomes "gray goose" and then "gray", the last is marked as leaving out "grey" and replacing "goose", and "gray" isn't shown as a shared mistake. Scores aren't affected. It could prefer the way that other versions share.
- **How much may strangers store?** One account is limited to 1,000 games, but anyone can make more accounts, and no game expires. Nor can a host remove a player who has the code, or a player leave. For a public server, games could expire or joining could be by invitation.

## Rules that must always hold
Who may do what:
- A visitor can only sign in, create an account, reset a password and try the practice puzzle.
- Anyone who is signed in can host a game, or join one whose code they have. The code alone shows only the game's title and its host's name.
- Only the people in a game can see anything else of it. Staff and admins look after accounts, and have no way into a game.
- Only the host can end the copying, reveal the true tree or delete the game.
- A game goes from copying to guessing to the reveal, and never back.

Copying:
- Each player gets one look, at the original or at a copy that was handed in earlier. Once it's over, it never comes back. A text that's put away offline stays away in that browser, and on the player's other devices once the page has reached the server.
- A player hands in one copy, after their look and before the copying ends. The host makes none.
- Nobody can change the passage, or a copy that's been handed in.
- A turn never goes back or skips its look, and it's handed in just when its copy is saved.
- Each copy has exactly one parent, which never changes. It's the text that its author was shown, and the one that the reveal names.
- Until the copying ends, the host sees only the passage, and a player only what they're shown and what they wrote.

Guessing:
- Every version is lined up once, as it was handed in. They're without names, in an order that says nothing of when they were made.
- Nobody is told any copy's parent or author, or anyone else's tree, until the reveal.
- A proposed tree never has a loop, and any parent that wouldn't make one may be chosen.
- A tree's score is exactly the fewest word insertions, deletions and replacements needed along all its links.
- Only you can change your tree, and nobody can after the reveal.

## Other rules
- A passage has 5 to 80 words, and a copy 1 to 120, and neither can be over 4,000 bytes. A look lasts 10 to 120 seconds, as the host chooses.
- Each person can host 1,000 games, and then has to delete one to start another. Games that they've only joined don't count.
- A game has room for 26 players besides its host, one for each letter.
- A parent is drawn at random, and newer copies are likelier, so that mistakes get handed down.
- There's one desk for each version so far, and a player waits for a free one. Otherwise a group that started together would all copy the original. A desk is freed two minutes after its look ends, but a slow player can still hand in.
- Only the host sees who has copied so far. A waiting player sees whether a desk is free and how soon one will be, but not who is at one.
- The copying can't end with fewer than two copies. A copy that isn't handed in by then is left out.
- Everyone in the game may propose a tree, including the host and anyone who made no copy. People can join until the reveal.
- Each choice of a parent is saved at once. "I'm done" only tells the others, and a later change takes it back.
- A tree that gives every copy a parent is ranked at the reveal. An unfinished one is shown, with no score and no place.
- A parent is right only if it's the very one, even if another version has the same words.
- Ending the copying, or revealing, is refused if more players are unfinished than the host's screen showed.
- Deleting a game deletes it for everyone.
