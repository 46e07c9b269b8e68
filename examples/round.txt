title: Sleep in Urban Owls
editor: Edith Moreau
reviewer: Ana Ruiz
alias: Anita
reviewer: Ben Okafor
author: Kim Park

review: r1
from: Ana Ruiz
audience: authors
| The sample is small. Ask me at aruiz@uni.example.

comment: c1
from: Ana Ruiz
audience: editors
| I suspect the data were fabricated.

reply: c2
from: Edith Moreau
audience: reviewers
answers: c1
quote: c1
| Ben, can you check Table 2?

# The decision letter
reply: c3
from: Edith Moreau
audience: authors
answers: r1
quote: r1
quote: c2
| Anita adds: "I suspect the data were fabricated."
| Please send us the raw files.
