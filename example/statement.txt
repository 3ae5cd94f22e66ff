Party                     Share of loss  Reinstatement premium
Andes Re                  5,360,000,000            150,000,000
Pacific Re                5,957,000,000            185,850,000
Austral Re                4,948,750,000            150,000,000
Retained by the insurer   1,929,250,001
Total                    18,195,000,001            485,850,000

1. Business per risk pays 5,600,000,000 of the 11,600,000,000 left in its scope
   Layer 1                     Loss  Premium
     Andes Re, 60%    3,360,000,000        0
     Pacific Re, 40%  2,240,000,000        0
     Whole layer      5,600,000,000

2. Southern quota share pays 2,948,750,000 of the 11,795,000,001 left in its scope
   Layer 1                      Loss  Premium
     Austral Re, 100%  2,948,750,000        0
     Whole layer       2,948,750,000

3. Catastrophe pays 7,717,000,000 of the 9,646,250,001 left in its scope
   Layer 1                          Loss      Premium
     Andes Re, 50%         2,000,000,000  150,000,000
     Austral Re, 50%       2,000,000,000  150,000,000
     Whole layer           4,000,000,000
     Restored              3,000,000,000
     Used this year        5,000,000,000
     Remaining this year   3,000,000,000
   Layer 2                          Loss      Premium
     Pacific Re, 80%       3,717,000,000  185,850,000
     Unplaced                929,250,001
     Whole layer           4,646,250,001
     Restored              4,646,250,001
     Used this year        4,646,250,001
     Remaining this year  15,353,749,999
