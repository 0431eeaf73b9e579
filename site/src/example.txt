Recipes
  Baking
    Bread
      Sourdough starter from scratch | https://www.kingarthurbaking.com/recipes/sourdough-starter
      Country sourdough loaf | https://www.theperfectloaf.com/country-loaf
    Lemon drizzle cake | https://www.bbcgoodfood.com/recipes/lemon-drizzle-cake
  Soups
    Red lentil soup | https://www.seriouseats.com/red-lentil-soup
    Roasted tomato soup | https://smittenkitchen.com/roasted-tomato-soup
  Crisp roast potatoes | https://www.seriouseats.com/roast-potatoes
Travel
  Japan
    Kyoto temples on foot | https://www.japan-guide.com/e/e2158.html
    A week of Kyoto breakfasts | https://www.insidekyoto.com/breakfast
    Tokyo to Kyoto by rail | https://www.japan-guide.com/e/e2018.html
  Portugal
    Lisbon tram routes | https://www.carris.pt/en/routes?line=28
    Lisbon airport bus | https://www.carris.pt/en/routes?line=744
  Night trains of Europe | https://www.seat61.com/sleepers.htm
  London to Venice by train | https://www.seat61.com/Italy.htm
Programming
  CSS grid layout | https://developer.mozilla.org/docs/Web/CSS/grid
  CSS container queries | https://developer.mozilla.org/docs/Web/CSS/container
  A guide to CSS flexbox | https://css-tricks.com/a-guide-to-flexbox/
  Python itertools | https://docs.python.org/3/library/itertools.html
  Python pathlib | https://docs.python.org/3/library/pathlib.html
Garden
  Pruning climbing roses | https://www.rhs.org.uk/plants/roses/climbing/pruning
  Pruning apple trees in winter | https://www.rhs.org.uk/fruit/apples/winter-pruning
  Pruning lavender | https://www.gardenersworld.com/how-to/prune-lavender
  Hot compost in 18 days | https://www.youtube.com/watch?v=compost18
Recipes (old)
  baking
    Bread
      Country sourdough loaf | https://www.theperfectloaf.com/country-loaf
      Sourdough focaccia | https://www.kingarthurbaking.com/recipes/sourdough-focaccia
    Brown butter cookies | https://smittenkitchen.com/brown-butter-cookies
  Salads
    Smashed cucumber salad | https://thewoksoflife.com/smashed-cucumber-salad
  The best roast potatoes | https://www.seriouseats.com/roast-potatoes?utm_source=newsletter&utm_medium=email
Imported
  My recipes
    Soups
      Red lentil soup | https://www.seriouseats.com/red-lentil-soup
      Miso soup with tofu | https://www.justonecookbook.com/miso-soup
    Mapo tofu | https://thewoksoflife.com/mapo-tofu
    Pan pizza | https://www.seriouseats.com/pan-pizza
  Travel stuff
    Japan
      Onsen etiquette | https://www.japan-guide.com/e/e2292.html
    One-bag packing list | https://www.onebag.com/packing-list.html
Sourdough discard crackers | https://www.kingarthurbaking.com/recipes/discard-crackers
Kyoto in autumn | https://www.lonelyplanet.com/articles/kyoto-in-autumn
French onion soup | https://www.recipetineats.com/french-onion-soup
Python dataclasses | https://docs.python.org/3/library/dataclasses.html
Pruning wisteria | https://www.rhs.org.uk/plants/wisteria/pruning
Carnitas without the lard | https://www.seriouseats.com/carnitas
The Caledonian Sleeper | https://www.seat61.com/caledonian-sleeper.htm
Mum's lemon cake | https://www.bbcgoodfood.com/recipes/lemon-drizzle-cake?fbclid=IwAR2x9Qk
Lemon drizzle | https://www.bbcgoodfood.com/recipes/lemon-drizzle-cake?utm_source=pinterest
Tram 28 | https://www.carris.pt/en/routes?line=28&gclid=Cj0KCQ
Flexbox cheat sheet | http://css-tricks.com/a-guide-to-flexbox/
What to pack | https://onebag.com/packing-list.html
The Lisbon earthquake of 1755 | https://en.wikipedia.org/wiki/1755_Lisbon_earthquake
Otters holding hands | https://www.youtube.com/watch?v=otters01
Caring for a ball python | https://reptifiles.com/ball-python-care
Open guitar chords | https://www.justinguitar.com/open-chords
Jazz chords for guitar | https://www.jazzguitar.be/blog/chords
A printable guitar chord chart | https://truefire.com/chord-chart
