# Tables for the scripts here, of every length, and at the limits.
line     1
taylor5  1.5707963 -0.6459641 0.0796926
taylor9  1.5707963 -0.6459641 0.0796926 -4.6818e-3 1.6044e-4
mixed    -0.5 0.7 -0.1 0.15
highest  131071/65536 65535/65536
lowest   -131071/65536 0 0 0 -65535/65536
