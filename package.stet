stet 56 sha384:658c0ceddce032c2ec93ad0d6c2df790ca35b82e3f3ce2910de0543e517042ed50e513aa28f6096ac7d51be6bb79e9c1

// The sites that the page may load from or send to. It checks each address against this as it runs (stet doc NEEDS, Pages).
limits site
  may connect to self

  // A view that could make the evening again from its ticket could give their feelings away.
  only site/src/cinema may use site/src/rules/evening.for_ticket
  only site/src/cinema may use site/src/rules/evening.for_blind_ticket
  only site/src/rules/evening may use site/src/rules/companion.generate

  // A button or key that went round presses.stet could act in a shot that it wasn't meant for.
  only site/src/presses may use site/src/cinema.make
  only site/src/presses, site/src/projector may use site/src/cinema.end_the_shot

  // The warnings are only advice, so nothing that plays or tells the evening may know they're on.
  only site/src/views/choices, site/src/views/lobby may use site/src/keepsakes.shows_warnings

ui site/
