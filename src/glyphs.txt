a 8 M7 -8C4 -12 0 -8 0 -3C0 1 5 1 7 -7M7 -9Q6 -1 8.5 0
b 8 M1 -16L0 0M0 -5C3 -12 8 -10 8 -6C8 -1 3 1 0 -1
c 7 M6.5 -8C4 -12 0 -8 0 -4C0 1 5 1 7 -2
d 8 M7 -8C4 -12 0 -8 0 -3C0 1 5 1 7 -6M8 -16Q6 -2 8 0
e 7 M0.5 -4C8 -5 8 -10 4 -10C-1 -9 -2 4 7 -1
f 5 M7 -15C4 -17 2 -15 2 -10L2 1M-1 -8L6 -9
g 7 M7 -8C4 -12 0 -8 0 -4C0 1 5 0 7 -6M7 -9L7 1C6 7 1 7 0 4
h 7 M1 -16L0 0M0 -4C3 -12 8 -11 7 -5L7 0
i 2 M1 -9Q0 -1 1.5 0M1.2 -13.6L1.4 -13.2
j 3 M2.5 -9L2.5 2Q2 7 -2 5M2.7 -13.6L2.9 -13.2
k 7 M1 -16L0 0M6 -10L0.5 -4.5Q4 -3 7 0
l 2 M1.5 -16Q-0.5 -1 2 0
m 12 M0 -10L0 0M0 -5C3 -12 6 -10 6 -6L6 0M6 -5C9 -12 12 -10 12 -6L12 0
n 7 M0 -10L0 0M0 -4C3 -12 8 -11 7 -5L7 0
o 8 M4 -10C-1 -9 -1.5 0 3.5 0C9 0 9 -11 3 -9.5
p 8 M0.5 -10L0 6M0.3 -6C3 -12 8 -10 8 -6C8 -1 3 1 0.3 -1
q 8 M7 -8C4 -12 0 -8 0 -4C0 1 5 0 7 -6M7 -9L6.5 6L9 4
r 6 M0 -10L0.3 0M0.3 -5Q3 -11 6 -9
s 6 M6 -9C2 -11 -2 -8 2.5 -5.5C9 -2 4 2 0 -1
t 6 M2.5 -14C1.5 -3 1.5 2 6 -1M-0.5 -9L6 -9.5
u 8 M0.5 -10C-1.5 3 5 1 7 -6M7 -10Q6.5 -1 8 0
v 7 M0 -10L3.3 0Q6 -5 7 -10
w 11 M0 -10L2.5 0L5.5 -7L8 0Q11 -5 11 -10
x 7 M0 -10L7 0M7 -10L0 0
y 7 M0.5 -10C-1.5 2 5 1 7 -6M7 -10L7 1C6 7 1 7 0 4
z 7 M0 -9.5L7 -10L0 0L7.5 -0.5
A 11 M0 0L5.5 -15L11 0M1.5 -5L10 -5.5
B 9 M0.5 -15L0 0M0 -14.5C10 -17 10 -9 2.5 -8C12 -9 11 2 0 -0.3
C 10 M10 -13C5 -18 0 -12 0 -6C0 1 7 1.5 10 -2.5
D 10 M1 -15L0.5 0M-0.5 -15C14 -16 13 1 0 0
E 9 M9 -15L0.5 -14.5L0 0L9 -0.5M0.3 -7.5L7 -8
F 8 M9 -15L0.5 -14.5L0 0M0.3 -7.5L7 -8
G 11 M10 -13C5 -18 0 -12 0 -6C0 2 10 2 10.5 -6M5.5 -6.3L11.5 -6.8
H 10 M0.5 -15L0 0M10 -15L9.5 0M0 -7L10 -8
I 6 M3.2 -15L2.8 0M0 -15L6 -15.2M0 0L6 -0.2
J 8 M7 -15L7 -5C7 2 0 1 0 -3M3 -15L10 -15.2
K 9 M0.5 -15L0 0M9 -15L0.5 -7Q5 -5 9.5 0
L 8 M0.7 -15L0 0L8.5 -0.5
M 13 M0 0L1.5 -15L6.5 -4L12 -15L13 0
N 10 M0 0L0.5 -15L9.5 0L10 -15
O 12 M6 -15C-1.5 -14 -2.5 0 5.5 0C14 0 14 -17 4.5 -14.5
P 9 M0.7 -15L0 0M0 -14.5C12 -17 12 -6 0.5 -6
Q 12 M6 -15C-1.5 -14 -2.5 0 5.5 0C14 0 14 -17 4.5 -14.5M7 -4L12 2
R 9 M0.7 -15L0 0M0 -14.5C11 -17 12 -7 1.5 -7Q6 -5 9.5 0
S 9 M9 -13.5C4 -18 -4 -11 4 -8C14 -4 6 3 0 -2
T 10 M5.3 -15L4.8 0M-0.5 -14.5L11 -15.3
U 10 M0.5 -15C-1 -3 1 0 5 0C9 0 10 -5 10 -15
V 10 M0 -15L5 0L10.5 -15
W 15 M0 -15L3.5 0L7.5 -11L11 0L15 -15
X 10 M0 -15L10 0M10 -15L0 0
Y 10 M0 -15L5 -7L10 -15M5 -7L4.7 0
Z 10 M0 -14.5L10 -15L0 0L10.5 -0.5
0 8 M4.5 -14C-1 -14 -2 0 3.5 0C9.5 0 10 -15 3.5 -13.7
1 6 M0.5 -11L4.5 -14L4 0
2 8 M0.5 -11C2 -16 10 -15 7 -8.5Q5 -5 0 0L8.5 -0.4
3 8 M0.5 -12.5C7 -17 11 -9 3 -7.7C12 -8 8 4 0 -1.5
4 9 M5 -14L0 -4.5L9 -5M6.7 -10L6.3 0.5
5 8 M8 -14L1.7 -13.7L0.8 -7.7C11 -12 10 4 0 -1
6 8 M6.5 -14C0 -12 -2.5 0 4 0C10 -1 9 -12 0.6 -5.5
7 8 M0 -13.5L8 -14Q4 -7 3 0
8 8 M7 -12.5C3 -17 -3 -11 4 -7.5C11 -4 7 0 4 0C-1 0 -1 -5 4 -7.5Q8 -10 7 -12.5
9 8 M7.5 -12C4 -17 -2 -11 0.7 -7.5C3 -5 7 -8 7.7 -12Q7.5 -5 5.5 0
. 2 M0.8 -0.6L1.1 -0.2
, 2 M1.5 -1Q1.5 2 0 3.5
: 2 M1 -8.4L1.3 -8M0.8 -0.9L1.1 -0.5
; 2 M1.3 -8.4L1.6 -8M1.5 -1Q1.5 2 0 3.5
! 3 M2 -15L1.3 -5M1 -0.6L1.3 -0.2
? 7 M0 -12.5C3 -18 11 -13 5 -8.5Q3 -7 3 -4.5M2.8 -0.6L3.1 -0.2
' 1 M1 -15.5L0.3 -11.5
- 5 M0 -5.5L5 -6
+ 9 M0 -6.3L9 -6.7M4.7 -11L4.3 -2
= 9 M0 -8.5L9 -9M0 -4L9 -4.3
( 4 M4 -16Q-3 -6 3.5 4
) 4 M0.5 -16Q7 -6 0 4
