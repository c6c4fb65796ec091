// The lines of Aunt Honoria's diary. She never writes a word that she has banned.
import ./subjects { Subject, Topic }

// What she says in its place.
pub table euphemism(subject: Subject) -> Str {
  :turnip    => "the round ones"
  :parsnip   => "the long pale ones"
  :cabbage   => "the ones with all the petticoats"
  :potato    => "the ones with eyes"
  :umbrella  => "the article in the hall stand"
  :puddle    => "wet places"
  :cloud     => "things overhead"
  :barometer => "the instrument"
  :galosh    => "outer footwear"
  :scarf     => "neck arrangements"
  :button    => "fastenings"
  :mitten    => "woolen extremities"
  :kettle    => "the vessel"
  :spoon     => "the concave cutlery"
  :muffin    => "buttered matters"
  :loaf      => "bread in the lump"
  :hymn      => "the musical portion"
  :sermon    => "the spoken portion"
  :hassock   => "what one kneels on"
  :curate    => "the lesser clergy"
  :goose     => "the larger fowl"
  :hen       => "the smaller fowl"
  :egg       => "the oval results"
  :feather   => "what birds have on"
}

// The day that it first made her blush.
pub table incident(subject: Subject) -> Str {
  :turnip    => "Mr. Tubb the greengrocer held up one of the round ones and asked if I liked them firm. I colored to the roots of my hair, and bought a lemon."
  :parsnip   => "Cook asked whether I would have the long pale ones dressed or plain. I said dressed, certainly, at all times."
  :cabbage   => "Came upon Mr. Tubb taking the outer leaves off something green, in full view of the street. Could not look away."
  :potato    => "They were sent up at luncheon without their jackets. I did not know where to look, and they have eyes."
  :umbrella  => "Walked home two miles in a downpour, sooner than put the thing up in public."
  :puddle    => "Mr. Tubb offered to help me over a wet place in the High Street. I went round by the gasworks."
  :cloud     => "Looked up, and saw two of them drifting together, quite slowly, over the Methodists. Drew the blinds."
  :barometer => "The instrument in the hall says \"Changeable.\" How dare it. Have turned it to the wall."
  :galosh    => "Found a pair of them in the porch, one leaning on the other. Have put them in separate rooms."
  :scarf     => "Gave up my knitting. It came over me that the thing goes twice round a neck, and stays there."
  :button    => "Counted thirty-two fastenings on my gray silk, and every one of them capable of being undone."
  :mitten    => "It has struck me that in those woolen things the fingers are all in there together."
  :kettle    => "It began by murmuring, and then it grew warmer, and then it sang. I had to leave the kitchen."
  :spoon     => "Opened the cutlery drawer without knocking. I shall not describe how they were lying."
  :muffin    => "The man came down our street with his tray, crying that they were hot. At four in the afternoon!"
  :loaf      => "Cook says that she has left one in a warm place to rise. I have given her a month's notice."
  :hymn      => "Got as far as \"Abide with me,\" thought what I was asking, and sat down."
  :sermon    => "The Vicar said that he would now come to his third point. I was carried out."
  :hassock   => "Prayed standing. It is so very plump, and it gives."
  :curate    => "Young Mr. Pym called about the roof fund. Hid behind the piano until he had gone."
  :goose     => "One of the larger fowl looked at me on the common. It knows."
  :hen       => "They sit about the yard all day, brooding. I believe I know what about."
  :egg       => "Was asked at breakfast how I liked mine, and heard myself whisper, \"Coddled.\""
  :feather   => "Realized at two in the morning what my mattress is stuffed with. Finished the night on the ottoman."
}

// When the last of a topic is gone.
pub table renunciation(topic: Topic) -> Str {
  :vegetables => "I can no longer order vegetables at all. I stand in Mr. Tubb's shop, coloring, and he brings things until I nod."
  :weather    => "Mrs. Ames remarked that it was turning out wet. I said that I had not come there to be insulted."
  :mending    => "Have locked up the mending basket. We must all simply come apart."
  :tea        => "Tea is discontinued. At four o'clock we sit."
  :parish     => "Have written to the Bishop to say that I cannot attend any more, and that he will know why."
  :poultry    => "Have had a screen put round the poultry. One can still hear them."
}

// Her state of mind, which worsens with every few bans.
pub const moods: List<Text> = [
  "The young people have begun their correspondence. I have a clear head, a new bottle of ink, and nothing on my conscience.",
  "I am perfectly well. It is merely that the house is warm, and that there is so much in it.",
  "Dr. Finch finds my color high, and recommends plain food and fresh air. The man has a mind like a drain.",
  "Slept ill. I had never noticed how many things there are, or how they all seem to be getting at something.",
  "Mr. Tubb has asked if he has offended me. He has very well-kept hands, for a man in roots. I record this merely as evidence.",
  "Read over the young people's letters again, for purposes of vigilance. And again. Nobody ever wrote to me about produce.",
  "There is nothing left. Mr. Tubb came to the door with a marrow that I had not ordered, and stood there, and did not mention it. I said, \"Oh, Albert.\"",
]

// For a day when she had to act, though no subject that's left gave offense.
pub const on_burning = "Was obliged to put a letter on the fire. Read it first, to be certain, and have washed the tongs."

pub const on_striking =
  "Had recourse to the ink today. It is a curious thing that I can still see the words."

// For a letter that gave her nothing to go on.
pub const reassurances: List<Text> = [
  "A very proper exchange. I had no idea that the young cared so much for household matters.",
  "Nothing to object to in today's letters. I went through them twice, in case.",
  "A dull post. I was conscious of something almost like disappointment.",
]
