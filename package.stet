stet 56 sha384:658c0ceddce032c2ec93ad0d6c2df790ca35b82e3f3ce2910de0543e517042ed50e513aa28f6096ac7d51be6bb79e9c1

// The sites that the page may load from or send to. It checks each address against this as it runs (stet doc NEEDS, Pages).
limits site
  may connect to self

  // The page may look at a dream's moves and positions, and never at what they're worth.
  only site/src/rules/ may use site/src/rules/dream.stet except site/src/rules/dream.Dream.position, site/src/rules/dream.Dream.turn, site/src/rules/dream.Dream.before, site/src/rules/dream.Dream.path

  // Replaying made-up deeds would tell what a move is worth too.
  only site/src/saving/tonight, site/src/surveys, site/src/rules/diary_text may use site/src/rules/diary.replay
  only site/src/saving/diary_store may use site/src/rules/diary.cut_at_forbidden_deeds

  // So would saving them, and opening their night. Only the game saves a deed.
  only site/src/saving, site/src/saving/ may use site/src/saving/
  only site/src/game may use site/src/saving.record

  // A view changes what's on show only by asking the game.
  only site/src/game may use site/src/reruns.begin, site/src/reruns.finish, site/src/reruns.leave
  only site/src/game may use site/src/playback.perform, site/src/playback.interrupt
  only site/src/game, site/src/playback may use site/src/showing.show, site/src/showing.show_in_place, site/src/showing.look_at

ui site/
