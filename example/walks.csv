from,to,minutes
Curie,Darwin,4
Curie,Main Hall,6
Curie,Turing,8
Curie,Field Station,20
Darwin,Main Hall,7
Darwin,Turing,12
Darwin,Field Station,18
Main Hall,Turing,5
Main Hall,Field Station,25
Turing,Field Station,25
