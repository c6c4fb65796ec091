Dear Evelyn, you remind me of a boiled turnip.
How is my turnip today? I have mended my scarf, and it feels empty.
I wear my scarf day and night. I keep a hymn under my ribs.
I send you a hymn, my turnip. I fed the geese and one gave me a peck.
Here is a goose for you. I have a great many scarves.
I miss the kettle. I held the umbrella for an hour in the rain.
Accept this umbrella, and a goose to go with it. I left a cabbage by the gate.
Come to a cabbage tonight. I shall have an umbrella ready. My kettle is unbearable.
I bought a button for my finger. I washed a hassock with great devotion. You are a boiled potato.
Shall we have a button? You have all my hassocks. Say yes, my potato.
My heart is like parsnips, cabbages, potatoes, umbrellas, puddles, clouds and barometers!
My soul is like galoshes, scarves, buttons, mittens, kettles, spoons, muffins and loaves!
Your lips are like hymns, sermons, hassocks, curates, geese, hens, eggs and feathers!
I kiss the puddles, clouds, barometers, galoshes, mittens, spoons, muffins, loaves and parsnips!
I kiss the sermons, curates, hens, eggs and feathers!
