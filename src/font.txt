A 0,0 5,14 10,0 ; 1.5,4 8.5,4
B 0,7.4 4.6,7.4 ~8.6,7.4 8.6,3.7 ~8.6,0 4.6,0 0,0 0,14 4.6,14 ~8,14 8,10.7 ~8,7.4 4.6,7.4
C 9.4,11.8 ~8,14 5.2,14 ~0,14 0,7 ~0,0 5.2,0 ~8,0 9.4,2.2
D 0,0 0,14 3.4,14 ~9.2,14 9.2,7 ~9.2,0 3.4,0 0,0
E 7.6,14 0,14 0,0 7.6,0 ; 0,7.3 6.6,7.3
F 7.4,14 0,14 0,0 ; 0,7 6.4,7
G 9.4,11.8 ~8,14 5.2,14 ~0,14 0,7 ~0,0 5.2,0 ~9.8,0 9.8,5 9.8,6.6 5.6,6.6
H 0,0 0,14 ; 9,0 9,14 ; 0,7.3 9,7.3
I 0,0 4,0 ; 2,0 2,14 ; 0,14 4,14
J 6,14 6,3.4 ~6,0 2.8,0 ~0.8,0 0,1.6
K 0,0 0,14 ; 8.2,14 0,5 ; 3,8.2 8.6,0
L 0,14 0,0 7.2,0
M 0,0 0,14 5.6,3 11.2,14 11.2,0
N 0,0 0,14 9,0 9,14
O 5.3,14 ~10.6,14 10.6,7 ~10.6,0 5.3,0 ~0,0 0,7 ~0,14 5.3,14
P 0,0 0,14 4.4,14 ~8.4,14 8.4,10 ~8.4,6 4.4,6 0,6
Q 5.3,14 ~10.6,14 10.6,7 ~10.6,0 5.3,0 ~0,0 0,7 ~0,14 5.3,14 ; 6.4,3.6 10.6,-1
R 0,0 0,14 4.4,14 ~8.2,14 8.2,10.3 ~8.2,6.6 4.4,6.6 0,6.6 ; 4.4,6.6 8.4,0
S 8,12.2 ~6.8,14 4.2,14 ~0.4,14 0.4,10.6 ~0.4,8.2 4.2,7.3 ~8.4,6.3 8.4,3.6 ~8.4,0 4.2,0 ~1.2,0 0,2
T 0,14 9.4,14 ; 4.7,14 4.7,0
U 0,14 0,4.8 ~0,0 4.5,0 ~9,0 9,4.8 9,14
V 0,14 4.8,0 9.6,14
W 0,14 3.4,0 7,12 10.6,0 14,14
X 0,0 9,14 ; 0,14 9,0
Y 0,14 4.7,6 9.4,14 ; 4.7,6 4.7,0
Z 0.2,14 8.4,14 0,0 8.6,0
a 0.8,9 ~1.8,10 3.6,10 ~7,10 7,6.8 7,0 ; 7,5.6 3.2,5.6 ~0,5.6 0,2.8 ~0,0 3,0 ~6,0 7,2.4
b 0,14 0,0 ; 3.7,10 ~7.4,10 7.4,5 ~7.4,0 3.7,0 ~0,0 0,5 ~0,10 3.7,10
c 6.6,8.6 ~5.6,10 3.8,10 ~0,10 0,5 ~0,0 3.8,0 ~5.6,0 6.6,1.4
d 7.4,14 7.4,0 ; 3.7,10 ~7.4,10 7.4,5 ~7.4,0 3.7,0 ~0,0 0,5 ~0,10 3.7,10
e 0,5.2 7.4,5.2 ~7.4,10 3.7,10 ~0,10 0,5 ~0,0 4,0 ~5.8,0 6.8,1
f 1.8,0 1.8,11.4 ~1.8,14 4.4,14 5,14 ; 0,9.6 4.8,9.6
g 7.4,10 7.4,-0.6 ~7.4,-4 3.6,-4 ~1.8,-4 0.8,-3.2 ; 3.7,10 ~7.4,10 7.4,5.2 ~7.4,0.4 3.7,0.4 ~0,0.4 0,5.2 ~0,10 3.7,10
h 0,14 0,0 ; 0,6 ~0,10 3.7,10 ~7,10 7,6.4 7,0
i 0,0 0,10 ; 0,13.6 0,14
j 2.4,10 2.4,-1.6 ~2.4,-4 0,-4 ; 2.4,13.6 2.4,14
k 0,14 0,0 ; 6.2,10 0,3.6 ; 2.4,6 6.6,0
l 0,14 0,2 ~0,0 2,0
m 0,10 0,0 ; 0,6.4 ~0,10 3.1,10 ~5.8,10 5.8,6.8 5.8,0 ; 5.8,6.4 ~5.8,10 8.9,10 ~11.6,10 11.6,6.8 11.6,0
n 0,10 0,0 ; 0,6 ~0,10 3.7,10 ~7,10 7,6.4 7,0
o 3.9,10 ~7.8,10 7.8,5 ~7.8,0 3.9,0 ~0,0 0,5 ~0,10 3.9,10
p 0,10 0,-4 ; 3.7,10 ~7.4,10 7.4,5 ~7.4,0 3.7,0 ~0,0 0,5 ~0,10 3.7,10
q 7.4,10 7.4,-4 ; 3.7,10 ~7.4,10 7.4,5 ~7.4,0 3.7,0 ~0,0 0,5 ~0,10 3.7,10
r 0,10 0,0 ; 0,5.6 ~0,10 4.4,10
s 6,9 ~5,10 3.2,10 ~0.2,10 0.2,7.5 ~0.2,5.8 3.2,5.2 ~6.4,4.5 6.4,2.6 ~6.4,0 3.2,0 ~1,0 0,1.2
t 1.6,13 1.6,2.4 ~1.6,0 4,0 4.8,0 ; 0,9.8 4.8,9.8
u 7,10 7,0 ; 7,4 ~7,0 3.3,0 ~0,0 0,3.6 0,10
v 0,10 3.7,0 7.4,10
w 0,10 2.8,0 5.7,9 8.6,0 11.4,10
x 0,0 7,10 ; 0,10 7,0
y 0,10 3.8,0 ; 7.4,10 3,-2.2 ~2.3,-4 0.6,-4
z 0.2,10 6.4,10 0,0 6.6,0
0 4,14 ~8,14 8,9 8,5 ~8,0 4,0 ~0,0 0,5 0,9 ~0,14 4,14
1 0,11.4 3.4,14 3.4,0 ; 0,0 6.6,0
2 0.2,11.6 ~1,14 4,14 ~7.6,14 7.6,10.4 ~7.6,8.6 5.6,6.4 0,0 8,0
3 0.4,12.4 ~1.4,14 4,14 ~7.5,14 7.5,10.8 ~7.5,7.5 3.4,7.5 ~8,7.5 8,3.8 ~8,0 4,0 ~1.2,0 0,1.8
4 6.4,0 6.4,14 0,3.8 8.6,3.8
5 7.2,14 1.2,14 0.6,7.8 ~2,8.8 3.9,8.8 ~8,8.8 8,4.4 ~8,0 3.8,0 ~1.2,0 0,1.6
6 6.4,14 ~0,14 0,5.6 0,4.3 ~0,0 4,0 ~8,0 8,4.3 ~8,8.6 4,8.6 ~0,8.6 0,4.3
7 0,14 8,14 2.6,0
8 4,7.6 ~0.5,7.6 0.5,10.8 ~0.5,14 4,14 ~7.5,14 7.5,10.8 ~7.5,7.6 4,7.6 ~0,7.6 0,3.8 ~0,0 4,0 ~8,0 8,3.8 ~8,7.6 4,7.6
9 1.6,0 ~8,0 8,8.4 8,9.7 ~8,14 4,14 ~0,14 0,9.7 ~0,5.4 4,5.4 ~8,5.4 8,9.7
! 0,14 0,4.4 ; 0,0 0,0.4
" 0,14 0,10.4 ; 3.4,14 3.4,10.4
# 1.6,0 3.8,14 ; 6,0 8.2,14 ; 0,4.4 9,4.4 ; 0.8,9.6 9.8,9.6
$ 7.6,11.6 ~6.4,13 4,13 ~0.4,13 0.4,10.1 ~0.4,8 4,7.2 ~8,6.3 8,4 ~8,1 4,1 ~1.2,1 0,2.6 ; 4,15.4 4,-1.4
% 1.6,0 10.4,14 ; 2.3,14 ~4.6,14 4.6,11.2 ~4.6,8.4 2.3,8.4 ~0,8.4 0,11.2 ~0,14 2.3,14 ; 9.7,5.6 ~12,5.6 12,2.8 ~12,0 9.7,0 ~7.4,0 7.4,2.8 ~7.4,5.6 9.7,5.6
& 10.4,0 2.6,9.2 ~1.6,10.4 1.6,11.5 ~1.6,14 4.2,14 ~6.8,14 6.8,11.6 ~6.8,9.8 3.4,7.8 ~0,5.9 0,3.5 ~0,0 3.9,0 ~8.6,0 9.6,6.4
' 0,14 0,10.4
( 3,15 ~0,11.6 0,6 ~0,0.4 3,-3
) 0,15 ~3,11.6 3,6 ~3,0.4 0,-3
* 3,14 3,7.4 ; 0,12.4 6,9 ; 0,9 6,12.4
+ 0,6 8,6 ; 4,2 4,10
, 1,0.6 0,-2.6
- 0,5.6 4.6,5.6
. 0,0 0,0.4
/ 0,-1 5.6,15
: 0,0 0,0.4 ; 0,9 0,9.4
; 1,0.6 0,-2.6 ; 1,9 1,9.4
< 7.4,10 0,6 7.4,2
= 0,4 8,4 ; 0,8 8,8
> 0,10 7.4,6 0,2
? 0,12.2 ~1,14 3.4,14 ~6.8,14 6.8,11 ~6.8,9.2 5,8 ~3.2,6.8 3.2,4.6 ; 3.2,0 3.2,0.4
@ 9.6,5.6 ~9.6,9 6.8,9 ~4,9 4,5.6 ~4,2.2 6.8,2.2 ~9.6,2.2 9.6,5.6 ; 9.6,9 9.6,4 ~9.6,2.2 11.4,2.2 ~13.6,2.2 13.6,6 ~13.6,13 6.8,13 ~0,13 0,5.6 ~0,-2 7,-2 9.4,-2
[ 3,15 0,15 0,-3 3,-3
\ 0,15 5.6,-1
] 0,15 3,15 3,-3 0,-3
^ 0,9 3.5,14 7,9
_ 0,-3 8,-3
` 0,14.4 2,12
{ 4.4,15 ~2,15 2,12.6 2,8.4 ~2,6 0,6 ~2,6 2,3.6 2,-0.6 ~2,-3 4.4,-3
| 0,15 0,-3
} 0,15 ~2.4,15 2.4,12.6 2.4,8.4 ~2.4,6 4.4,6 ~2.4,6 2.4,3.6 2.4,-0.6 ~2.4,-3 0,-3
~ 0,5.2 ~0.8,7.2 2.2,7.2 ~3.2,7.2 4,6.2 ~4.8,5.2 5.8,5.2 ~7.2,5.2 8,7.2
ı 0,0 0,10
ȷ 2.4,10 2.4,-1.6 ~2.4,-4 0,-4
ß 0,0 0,10.4 ~0,14 3.5,14 ~6.8,14 6.8,11 ~6.8,8 3.6,8 ~7.8,8 7.8,4 ~7.8,0 4.2,0 3.4,0
Æ 0,0 6.4,14 14,14 ; 7.4,14 7.4,0 14,0 ; 7.4,7.3 13.2,7.3 ; 2,4 7.4,4
æ 0.8,9 ~1.8,10 3.4,10 ~6.4,10 6.4,5.2 ~6.4,0 3,0 ~0,0 0,2.7 ~0,5.2 3,5.2 13,5.2 ~13,10 9.7,10 ~6.4,10 6.4,5.2 ~6.4,0 10,0 ~11.6,0 12.6,1
Œ 14,14 5.6,14 ~0,14 0,7 ~0,0 5.6,0 14,0 ; 7.6,14 7.6,0 ; 7.6,7.3 13.2,7.3
œ 6.8,5 ~6.8,0 3.4,0 ~0,0 0,5 ~0,10 3.4,10 ~6.8,10 6.8,5.2 13.4,5.2 ~13.4,10 10.1,10 ~6.8,10 6.8,5 ~6.8,0 10.4,0 ~12,0 13,1
Ø 5.3,14 ~10.6,14 10.6,7 ~10.6,0 5.3,0 ~0,0 0,7 ~0,14 5.3,14 ; 0.6,-0.6 10,14.6
ø 3.9,10 ~7.8,10 7.8,5 ~7.8,0 3.9,0 ~0,0 0,5 ~0,10 3.9,10 ; 0.4,-0.8 7.4,10.8
Ł 1.8,14 1.8,0 9,0 ; 0,5.6 5.4,9
ł 2,14 2,2 ~2,0 4,0 ; 0,6 4.2,9
Đ 1.6,0 1.6,14 5,14 ~10.8,14 10.8,7 ~10.8,0 5,0 1.6,0 ; 0,7.2 5.2,7.2
Ð 1.6,0 1.6,14 5,14 ~10.8,14 10.8,7 ~10.8,0 5,0 1.6,0 ; 0,7.2 5.2,7.2
đ 7.4,14.6 7.4,0 ; 3.7,9.4 ~7.4,9.4 7.4,4.7 ~7.4,0 3.7,0 ~0,0 0,4.7 ~0,9.4 3.7,9.4 ; 4.2,12.4 9,12.4
ð 7.8,4.6 ~7.8,0 3.9,0 ~0,0 0,4.6 ~0,9 3.9,9 ~7.8,9 7.8,4.6 ~7.8,12 2.2,14 ; 2.6,11.4 7.2,13.8
Þ 0,0 0,14 ; 0,11 4.4,11 ~8.4,11 8.4,7.2 ~8.4,3.4 4.4,3.4 0,3.4
þ 0,14 0,-4 ; 3.7,10 ~7.4,10 7.4,5 ~7.4,0 3.7,0 ~0,0 0,5 ~0,10 3.7,10
£ 8,12.6 ~7.2,14 5.2,14 ~2,14 2,10.6 2,0 ; 0,0 8.4,0 ; 0,7 5.8,7
€ 10.2,12.8 ~8.8,14 6.8,14 ~1.8,14 1.8,7 ~1.8,0 6.8,0 ~8.8,0 10.2,1.2 ; 0,5.4 6.6,5.4 ; 0,8.6 7.2,8.6
‘ 0,14 1,10.8
’ 1,14 0,10.8
– 0,5.6 8,5.6
· 0,5.8 0,6.2
U+0300 -1.4,4.8 1,3
U+0301 -1,3 1.4,4.8
U+0302 -2.4,3 0,4.8 2.4,3
U+0303 -3,3.2 ~-2.4,4.4 -1.4,4.4 1.4,3.2 ~2.4,3.2 3,4.4
U+0304 -2.6,3.4 2.6,3.4
U+0306 -2.4,4.8 ~-2.2,3 0,3 ~2.2,3 2.4,4.8
U+0307 0,3.4 0,3.8
U+0308 -2,3.4 -2,3.8 ; 2,3.4 2,3.8
U+0309 -1,5 ~1.6,5.6 1.6,4.2 0,2.8
U+030A 0,5 ~1.6,5 1.6,3.4 ~1.6,1.8 0,1.8 ~-1.6,1.8 -1.6,3.4 ~-1.6,5 0,5
U+030B -2.4,3 -0.8,4.8 ; 1.2,3 2.8,4.8
U+030C -2.4,4.8 0,3 2.4,4.8
U+0312 1,5.8 ~-0.6,5 -0.6,3 0.2,3
U+031B 3.4,-1.4 ~6,-1.4 6,1.2
U+0323 0,-3.2 0,-3.6
U+0326 0.4,-2.6 -0.4,-4
U+0327 0.2,0 0,-1.6 ~1.8,-1.6 1.8,-2.8 ~1.8,-4 -1,-4
U+0328 2.6,0 ~0.6,-1.4 0.6,-2.6 ~0.6,-4 3,-4
