[Verse 1]
A[G]mazing [G7/B]grace, how [C]sweet the [G]sound, that [Em]saved a wretch like [Dsus4]me[D]
I [G]once was [G7/B]lost, but [C]now am [G]found, was [Em]blind, but [D/F#]now I [G]see

[Ending]
[Cmaj7]A[G]men
