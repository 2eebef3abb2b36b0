id,name,father,mother
1,Youssef Khoury,,
2,Mariam Saab,,
3,Salma Karam,,
4,Tanios Haddad,,
5,Wadad Aoun,,
6,Boutros Khoury,1,2
7,Nadia Khoury,1,2
8,Antoun Khoury,1,3
9,Farid Khoury,1,
10,Layla Haddad,4,5
11,Georges Haddad,4,5
12,Elias Khoury,6,10
13,Rima Haddad,11,7
14,Beatriz Souza,,
15,João Khoury,8,14
16,Aminata Diop,,
17,Samir Khoury,9,16
18,Grace Walker,,
19,Maya Khoury,12,18
20,Youssef Khoury,12,18
21,Lúcia Khoury,15,13
22,نور خوري,17,
