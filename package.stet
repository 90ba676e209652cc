stet 56 sha384:658c0ceddce032c2ec93ad0d6c2df790ca35b82e3f3ce2910de0543e517042ed50e513aa28f6096ac7d51be6bb79e9c1

// The sites that the page may load from or send to. It checks each address against this as it runs (stet doc NEEDS, Pages).
limits site
  may connect to self

  // These put tokens somewhere without following a link, which only a new run may do.
  only site/src/rules/moves may use site/src/rules/trip.Trip.new
  only site/src/swarm may use site/src/rules/moves.Token.new, site/src/rules/moves.deal
  only site/src/world may use site/src/swarm.Swarm.new
  only site/src/stage may use site/src/world.World.new
  only site/src/studio may use site/src/rules/draft.Draft.new

  // Orders that anyone else took would never reach the tokens.
  only site/src/stage may use site/src/studio.hand_over

  // Where a step of Undo begins is decided in one place.
  only site/src/app may use site/src/studio.checkpoint

ui site/
