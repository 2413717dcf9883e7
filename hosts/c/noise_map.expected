55 dB: 68.9 km2 or more
60 dB: 28.5 km2 or more
65 dB: 6.7 km2
70 dB: 1.6 km2
1 Mill Lane      46.9 dB, under 55
14 Church Road   64.2 dB, over 60
The school       60.0 dB, too close to 60 to call
3 Station Close  61.8 dB, over 60
Quarry Cottage   the model has no value
The model was called 6291 times.
