# Notes

## Open questions about the spec
- **What is a beat?** It could be a stress or a syllable. Here it's a syllable, which a player can
  count on her fingers and the program can show word by word.
- **May the player invent things?** "Singers reveal only what they know or have heard sung" binds
  the neighbors. The player may guess or lie. What she sings then counts as heard, and may come
  back around the table as hearsay.

## Rules that must always hold
1. Every verse, mine or a neighbor's, has as many beats as my opening line.
2. My refrain comes back after every verse, just as I gave it.
3. A neighbor sings only what she knows herself, or has heard sung earlier in this song.
4. Nobody, me included, is teased again before she has answered, and the song doesn't finish while
   anyone is still owed her answer.
5. I win only if the cloth is done and everyone is still willing.
6. A line that the table can't sing costs me nothing: I just try again.
