# A sample table for Nepali, after Bharati Braille. Replace it with your house's own.

# Stands for a character with no rule. Nothing else in this table is written with this cell.
fault-mark 12456

# Independent vowels
cell अ 1
cell आ 345
cell इ 24
cell ई 35
cell उ 136
cell ऊ 1256
cell ऋ 5-1235
cell ए 15
cell ऐ 34
cell ओ 135
cell औ 246

# Vowel signs have the same cells as their vowels.
cell U+093E 345     # aa
cell U+093F 24      # i
cell U+0940 35      # ii
cell U+0941 136     # u
cell U+0942 1256    # uu
cell U+0943 5-1235  # vocalic r
cell U+0947 15      # e
cell U+0948 34      # ai
cell U+094B 135     # o
cell U+094C 246     # au

# So the inherent vowel is written out before an independent one, or गई would read as गी.
# A nukta counts as its consonant, so this covers ज़ई too.
insert 1 between consonant vowel

# Consonants
cell क 13
cell ख 46
cell ग 1245
cell घ 126
cell ङ 346
cell च 14
cell छ 16
cell ज 245
cell झ 356
cell ञ 25
cell ट 23456
cell ठ 2456
cell ड 1246
cell ढ 123456
cell ण 3456
cell त 2345
cell थ 1456
cell द 145
cell ध 2346
cell न 1345
cell प 1234
cell फ 235
cell ब 12
cell भ 45
cell म 134
cell य 13456
cell र 1235
cell ल 123
cell व 1236
cell श 146
cell ष 12346
cell स 234
cell ह 125
cell क्ष 12345
cell ज्ञ 156

# Other signs
cell U+0901 3   # candrabindu
cell U+0902 56  # anusvara
cell U+0903 6   # visarga
cell U+093C 5   # nukta
cell U+094D 4   # virama
cell ऽ 2

# The virama and the nukta are written before their consonant.
reorder consonant nukta virama -> 3 2 1
reorder consonant virama -> 2 1
reorder consonant nukta -> 2 1

# Joiners only choose the shape of a conjunct in print. A stray one is still reported.
cell U+200C none
cell U+200D none

# Numbers. Digits share their cells with letters, so a letter sign ends a number inside a word.
insert 3456 before digit
insert 56 between digit consonant
insert 56 between digit vowel
cell १ 1
cell २ 12
cell ३ 14
cell ४ 145
cell ५ 15
cell ६ 124
cell ७ 1245
cell ८ 125
cell ९ 24
cell ० 245
cell 1 1
cell 2 12
cell 3 14
cell 4 145
cell 5 15
cell 6 124
cell 7 1245
cell 8 125
cell 9 24
cell 0 245

# Punctuation
cell । 256
cell ॥ 256-256
cell . 256
cell , 2
cell ; 23
cell : 25
cell ? 236
cell ! 235
cell - 36
cell – 36-36
cell — 36-36
cell ( 2356
cell ) 2356
cell “ 236
cell ” 356
cell ‘ 6-236
cell ’ 356-3
