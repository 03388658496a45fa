# interlinear
Wraps several aligned tiers of text as one, keeping each word above its parts and meanings while a
free translation flows beneath.
