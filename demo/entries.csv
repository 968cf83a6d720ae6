ring,class,height,number,handler,dog
1,Agility 1,XS,1,Lars Dahl,Pixel
1,Agility 1,XS,3,Anna Wallin,Loke
1,Agility 1,XS,7,Karin Andersson,Nova
1,Agility 1,S,15,Nils Karlsson,Smulan
1,Agility 1,S,17,Elin Ek,Tindra
1,Agility 1,S,18,Linnéa Lund,Sigge
1,Agility 1,S,19,Ida Lind,Saga
1,Agility 1,S,20,Hanna Björk,Chili
1,Agility 1,S,22,Linnéa Öberg,Molly
1,Agility 1,S,24,Maja Sandberg,Hajen
1,Agility 1,M,33,Göran Nilsson,Storm
1,Agility 1,M,35,Anna Björk,Pixel
1,Agility 1,M,39,Maja Berg,Chili
1,Agility 1,L,40,Anna Wallin,Fenix
1,Agility 1,L,53,Nils Ström,Myra
1,Agility 1,L,57,Åsa Berg,Freja
1,Agility 1,L,61,Cecilia Svensson,Raket
1,Agility 1,L,65,Nils Falk,Loke
1,Agility 1,XL,71,Linnéa Norén,Pixel
1,Agility 1,XL,74,Nils Karlsson,Freja
2,Agility 2,XS,4,Elin Ek,Pixel
2,Agility 2,S,11,Ida Wallin,Tindra
2,Agility 2,S,23,Ulrika Forsberg,Nova
2,Agility 2,M,27,Linnéa Lund,Fenix
2,Agility 2,M,30,Tove Nyström,Raket
2,Agility 2,M,32,Petra Hedlund,Smulan
2,Agility 2,M,34,Anna Björk,Zack
2,Agility 2,M,36,Maja Forsberg,Raket
2,Agility 2,M,38,Göran Nilsson,Ior
2,Agility 2,L,41,Göran Öberg,Kex
2,Agility 2,L,42,Tove Ek,Ronja
2,Agility 2,L,43,Åsa Falk,Nova
2,Agility 2,L,46,Emma Lindström,Elsa
2,Agility 2,L,47,Elin Ström,Zack
2,Agility 2,L,52,Ida Lind,Chili
2,Agility 2,L,54,Hanna Lind,Fenix
2,Agility 2,L,56,Jenny Svensson,Molly
2,Agility 2,L,58,Petra Öberg,Hajen
2,Agility 2,L,60,Ylva Wallin,Molly
2,Agility 2,L,62,Maja Åberg,Molly
2,Agility 2,L,63,Linnéa Norén,Bamse
2,Agility 2,L,64,Björn Nilsson,Blixten
2,Agility 2,XL,68,Frida Norén,Tindra
2,Agility 2,XL,69,Åsa Ek,Chili
3,Agility 3,XS,2,Petra Öberg,Chili
3,Agility 3,XS,5,Tove Ek,Ior
3,Agility 3,XS,6,Jenny Svensson,Doris
3,Agility 3,XS,8,Ylva Eriksson,Tuva
3,Agility 3,S,9,Anna Holm,Ior
3,Agility 3,S,10,Ylva Eriksson,Kex
3,Agility 3,S,12,Nils Falk,Ior
3,Agility 3,S,13,Elin Björk,Elsa
3,Agility 3,S,14,Maja Sandberg,Ronja
3,Agility 3,S,16,Ida Wallin,Bamse
3,Agility 3,S,21,Sofia Norén,Ronja
3,Agility 3,S,25,Hanna Lund,Zack
3,Agility 3,M,26,Ida Lind,Hajen
3,Agility 3,M,28,Hanna Lind,Flinga
3,Agility 3,M,29,Elin Björk,Freja
3,Agility 3,M,31,Anna Holm,Zack
3,Agility 3,M,37,Björn Nilsson,Smulan
3,Agility 3,L,44,Hanna Holm,Tuva
3,Agility 3,L,45,Cecilia Svensson,Vilda
3,Agility 3,L,48,Maja Åberg,Kanel
3,Agility 3,L,49,Sara Forsberg,Nova
3,Agility 3,L,50,Sofia Norén,Sigge
3,Agility 3,L,51,Emma Lindström,Raket
3,Agility 3,L,55,Linnéa Lund,Alva
3,Agility 3,L,59,Petra Hedlund,Kex
3,Agility 3,L,66,Tove Sjöberg,Lakrits
3,Agility 3,XL,67,Göran Svensson,Ior
3,Agility 3,XL,70,Åsa Berg,Vilda
3,Agility 3,XL,72,Sofia Norén,Doris
3,Agility 3,XL,73,Emma Lindström,Myra
1,Hopp 1,XS,1,Lars Dahl,Pixel
1,Hopp 1,XS,3,Anna Wallin,Loke
1,Hopp 1,XS,7,Karin Andersson,Nova
1,Hopp 1,S,15,Nils Karlsson,Smulan
1,Hopp 1,S,17,Elin Ek,Tindra
1,Hopp 1,S,18,Linnéa Lund,Sigge
1,Hopp 1,S,19,Ida Lind,Saga
1,Hopp 1,S,20,Hanna Björk,Chili
1,Hopp 1,S,22,Linnéa Öberg,Molly
1,Hopp 1,S,24,Maja Sandberg,Hajen
1,Hopp 1,M,33,Göran Nilsson,Storm
1,Hopp 1,M,35,Anna Björk,Pixel
1,Hopp 1,M,39,Maja Berg,Chili
1,Hopp 1,L,40,Anna Wallin,Fenix
1,Hopp 1,L,53,Nils Ström,Myra
1,Hopp 1,L,57,Åsa Berg,Freja
1,Hopp 1,L,61,Cecilia Svensson,Raket
1,Hopp 1,L,65,Nils Falk,Loke
1,Hopp 1,XL,71,Linnéa Norén,Pixel
1,Hopp 1,XL,74,Nils Karlsson,Freja
2,Hopp 2,XS,4,Elin Ek,Pixel
2,Hopp 2,S,11,Ida Wallin,Tindra
2,Hopp 2,S,23,Ulrika Forsberg,Nova
2,Hopp 2,M,27,Linnéa Lund,Fenix
2,Hopp 2,M,30,Tove Nyström,Raket
2,Hopp 2,M,32,Petra Hedlund,Smulan
2,Hopp 2,M,34,Anna Björk,Zack
2,Hopp 2,M,36,Maja Forsberg,Raket
2,Hopp 2,M,38,Göran Nilsson,Ior
2,Hopp 2,L,41,Göran Öberg,Kex
2,Hopp 2,L,42,Tove Ek,Ronja
2,Hopp 2,L,43,Åsa Falk,Nova
2,Hopp 2,L,46,Emma Lindström,Elsa
2,Hopp 2,L,47,Elin Ström,Zack
2,Hopp 2,L,52,Ida Lind,Chili
2,Hopp 2,L,54,Hanna Lind,Fenix
2,Hopp 2,L,56,Jenny Svensson,Molly
2,Hopp 2,L,58,Petra Öberg,Hajen
2,Hopp 2,L,60,Ylva Wallin,Molly
2,Hopp 2,L,62,Maja Åberg,Molly
2,Hopp 2,L,63,Linnéa Norén,Bamse
2,Hopp 2,L,64,Björn Nilsson,Blixten
2,Hopp 2,XL,68,Frida Norén,Tindra
2,Hopp 2,XL,69,Åsa Ek,Chili
3,Hopp 3,XS,2,Petra Öberg,Chili
3,Hopp 3,XS,5,Tove Ek,Ior
3,Hopp 3,XS,6,Jenny Svensson,Doris
3,Hopp 3,XS,8,Ylva Eriksson,Tuva
3,Hopp 3,S,9,Anna Holm,Ior
3,Hopp 3,S,10,Ylva Eriksson,Kex
3,Hopp 3,S,12,Nils Falk,Ior
3,Hopp 3,S,13,Elin Björk,Elsa
3,Hopp 3,S,14,Maja Sandberg,Ronja
3,Hopp 3,S,16,Ida Wallin,Bamse
3,Hopp 3,S,21,Sofia Norén,Ronja
3,Hopp 3,S,25,Hanna Lund,Zack
3,Hopp 3,M,26,Ida Lind,Hajen
3,Hopp 3,M,28,Hanna Lind,Flinga
3,Hopp 3,M,29,Elin Björk,Freja
3,Hopp 3,M,31,Anna Holm,Zack
3,Hopp 3,M,37,Björn Nilsson,Smulan
3,Hopp 3,L,44,Hanna Holm,Tuva
3,Hopp 3,L,45,Cecilia Svensson,Vilda
3,Hopp 3,L,48,Maja Åberg,Kanel
3,Hopp 3,L,49,Sara Forsberg,Nova
3,Hopp 3,L,50,Sofia Norén,Sigge
3,Hopp 3,L,51,Emma Lindström,Raket
3,Hopp 3,L,55,Linnéa Lund,Alva
3,Hopp 3,L,59,Petra Hedlund,Kex
3,Hopp 3,L,66,Tove Sjöberg,Lakrits
3,Hopp 3,XL,67,Göran Svensson,Ior
3,Hopp 3,XL,70,Åsa Berg,Vilda
3,Hopp 3,XL,72,Sofia Norén,Doris
3,Hopp 3,XL,73,Emma Lindström,Myra
