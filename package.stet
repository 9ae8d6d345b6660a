stet 56 sha384:658c0ceddce032c2ec93ad0d6c2df790ca35b82e3f3ce2910de0543e517042ed50e513aa28f6096ac7d51be6bb79e9c1

// The sites that the page may load from or send to. It checks each address against this as it runs (stet doc NEEDS, Pages).
limits site
  may connect to self

  // The claims in site/src/app.stet don't see a constant, which could hold fresh parts too.
  only site/src/world may use site/src/town.Town.new
  only site/src/town may use site/src/purses.Purses.new, site/src/driver.Driver.new
  only site/src/driver may use site/src/truck.Truck.new
  only site/src/truck may use site/src/notebook.Notebook.new

ui site/
