# Ratings After Annulled Matches

A library that repairs a game's rankings and season rewards after a cheater's matches are annulled.
