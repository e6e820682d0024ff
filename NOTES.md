# Notes

## Open questions
- **Who is a colleague?** The spec doesn't say. Here it's anyone with another artist name, which is
  `user@host` unless it's given. So one person on two machines counts as two, which at worst makes a
  side version.
- **What if the artist's own later save got home first?** The spec only sends a save to the side for
  a colleague's. Here the older save goes to the side too, or it would bury newer work.
- **What if a colleague has saved since, and the project folder works?** The spec only speaks of
  stranded saves. Here a direct save follows the same rule, and becomes a side version.

## Rules that must always hold
1. If any of my folders can take my save, it's saved, in the first one that can.
2. If I'm told "saved", one folder holds my scene and all its companions, synced. An attempt in
   which any sync failed doesn't count.
3. Nobody ever sees half of a save.
4. No version is ever overwritten, and my save never becomes the latest on top of a colleague's
   version that it didn't come from, or on top of my own newer work.
5. My stranded saves come home in the order that I made them, each of them once.
6. A fallback copy stays until the project's copy is synced and its bytes are verified.
