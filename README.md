# Nothing Left to Mention

Exchange love letters under a chaperone's eye, using innocent words as endearments until she learns to blush at each of them.
