> Mia pays for 4 pens with a $50 note, and gets ${18} change.
> What does a pen cost?
[# ? #|#|#|#| $18 ] } $50!
