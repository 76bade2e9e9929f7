# A small journal to try searches on.

[Circles and their chords]
r = sqrt(x^2 + y^2)
sin(theta)^2 + cos(theta)^2 = 1
A = pi r^2

[Sums of two squares]
a^2 + b^2
(a + b)(a - b) = a^2 - b^2
d^2 = s^2 + s^2

[Solving the quadratic]
a x^2 + b x + c = 0
x = (-b +/- sqrt(b^2 - 4a c))/(2a)

[Growth and decay]
N'(t) = -λ N(t)
N(t) = N_0 %e^(-λ t)
%e^x = sum(n, 0, %inf, x^n/n!)

[Recurrences]
F_n = F_(n - 1) + F_(n - 2)
(F_(n + 1) + 1)/(F_(n + 1) - 1) -> 1
(p + 1)/(q - 1) >= 0
