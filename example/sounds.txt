# The sounds of Velashi, a small invented language.
# Each line is a spelling, and then the features that the sound has.

p   consonant  labial            stop
b   consonant  labial            stop       voiced
t   consonant  coronal           stop
d   consonant  coronal           stop       voiced
k   consonant  dorsal            stop
g   consonant  dorsal            stop       voiced
ch  consonant  coronal  palatal  stop       sibilant

f   consonant  labial            fricative
v   consonant  labial            fricative  voiced
th  consonant  coronal           fricative
s   consonant  coronal           fricative  sibilant
z   consonant  coronal           fricative  sibilant  voiced
sh  consonant  coronal  palatal  fricative  sibilant
kh  consonant  dorsal            fricative
h   consonant                    fricative

m   consonant  labial            sonorant  nasal    voiced
n   consonant  coronal           sonorant  nasal    voiced
ng  consonant  dorsal            sonorant  nasal    voiced
l   consonant  coronal           sonorant  lateral  voiced
r   consonant  coronal           sonorant           voiced
w   consonant  labial   dorsal   sonorant  high     voiced  back
y   consonant  dorsal   palatal  sonorant  high     voiced

i   vowel  sonorant  voiced  high
e   vowel  sonorant  voiced
a   vowel  sonorant  voiced  low
aa  vowel  sonorant  voiced  low   long
o   vowel  sonorant  voiced        back  labial
u   vowel  sonorant  voiced  high  back  labial
