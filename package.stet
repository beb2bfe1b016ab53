stet 56 sha384:658c0ceddce032c2ec93ad0d6c2df790ca35b82e3f3ce2910de0543e517042ed50e513aa28f6096ac7d51be6bb79e9c1

// The sites that the page may load from or send to. It checks each address against this as it runs (stet doc NEEDS, Pages).
limits site
  may connect to self

  // Any other way to record a night would skip the warning about rest gaps.
  only site/src/rules/recording, site/src/rules/example may use site/src/rules/roster.Roster.record

  // Every change is a command, and asks its questions in one place.
  only site/src/commands may use site/src/asking.save
  only site/src/asking may use site/src/register.change

ui site/
