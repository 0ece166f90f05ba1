word          Firnegg      Arvenboden   Joderberg    Underflue    Chlusmatt  Brunnwald  Rütiwil     Mülibach      Erlenau       Schilfikon

food | butter | Butter | What do you churn from cream?
Anke          Aichu        Aichu        Aiche        Aahe         Anke       Anke       Ankä        Ankä          -             -
Butter        -            -            -            -            -          -          -           Butter        Putter        Butter

food | cream | Rahm | What do you skim off the milk?
Nidle         Nidla        Nidla        Niidla       Nidla        Nidle      Nidle      Nidlä       -             -             -
Rahm          -            -            -            -            -          -          -           Raam          Room          Raam

food | apple core | Kerngehäuse | What's left when you've eaten an apple?
Murmutz       Murmutz      Murmutz      -            -            -          -          -           -             -             -
Gröibschi     -            -            Gröibschi    Gräibschi    -          -          -           -             -             -
Bätzi         -            -            -            -            Bätzi      Bätzi      Bätzgi      -             -             -
Bütschgi      -            -            -            -            -          -          -           Bütschgi      Bitschgi      -
?             -            -            -            -            -          -          -           -             Güegi         Bütschki

food | end of a loaf | Brotanschnitt | What's the first piece that you cut off a loaf?
Gruschta      Gruschta     Gruschta     Groschta     Gruschta     -          -          -           -             -             -
Mürggel       -            -            -            -            Mürggel    Mürggu     -           -             -             -
Aahau         -            -            -            -            -          -          -           Aahau         Aahäuel       Aahau

food | onion | Zwiebel | What makes you cry when you cut it?
Zibele        Zibella      Zibella      Zibela       Zibela       Zibele     Zibele     Zibelä      -             -             -
Böle          -            -            -            -            -          -          -           Böle          Bölle         Bölä

food | potato | Kartoffel | What do you grate to make Rösti?
Häärpfel      Häärpfel     Häärpfil     Häärpfel     Härdepfel    Härdöpfu   Härdöpfu   Härdöpfel   Härdöpfel     Herdöpfel     Herdöpfel

food | fruit tart | Obstkuchen | What's baked flat, with plums or apples on top?
Chueche       Chüecho      Chüecho      -            Chüeche      Chueche    Chueche    Chuechä     -             -             -
Wähe          -            -            -            -            -          -          -           Wääje         Wähe          -
?             -            -            -            -            -          -          -           -             -             Tünne

food | candy | Bonbon | What do you give a child to suck on?
Zückerli      Zuckerli     Zickerli     Zickerli     Zückerli     -          -          -           -             -             -
Täfeli        -            -            -            -            Täfeli     Täfeli     Täfali      Täfeli        -             -
Zältli        -            -            -            -            -          -          -           -             Zältli        Zeltli

farm | attic | Dachboden | What's the space under the roof?
Underdach     Unnerdach    Unnerdach    Underdach    Underdach    -          -          -           -             -             -
Eschtrich     -            -            -            -            Eschtrig   Eschtrig   Eschterig   Eschtrich     Eschtrich     -
Winde         -            -            -            -            -          -          -           -             Winde         Windä

farm | pail | Eimer | What do you carry water in?
Chessel       Chessil      Chessil      Chessel      Chessel      Chessu     Chessu     -           -             -             -
Chübel        -            -            -            -            -          Chübu      Chübel      Chübel        Chöbel        Chübel

farm | hay barn | Heustadel | Where is the hay kept for the winter?
Schüür        Schiir       Schiir       Schiir       Schüür       Schüür     Schüür     Schüür      Schüür        -             -
?             -            Gade         -            -            -          -          -           -             Schüer        -

farm | broom | Besen | What do you sweep the yard with?
Bäse          Bäsmo        Bäsmo        Bäsme        Bäsme        Bäse       Bäse       Bäsä        Bäse          Bese          Bäse

animals | butterfly | Schmetterling | What does a caterpillar turn into?
Pfifolter     Pfifoltra    Pfifoltra    Fifolter     Pfiffolter   -          -          -           -             -             -
Summervogel   -            -            -            -            Summervogu Summervogu Summervogel Summervogel   Sommervogel   -
Schmätterling -            -            -            -            -          -          -           -             Schmätterling Schmätterling

animals | ant | Ameise | What builds a heap of needles in the forest?
Ameise        Amessa       Amessa       Ameissa      Ambeissa     Ambeissi   Ambeissi   Ameisi      Ameisi        -             Ameise

animals | pig | Schwein | What do you fatten for bacon?
Schwii        Schwii       Schwii       Schwiin      Schwii       -          -          -           -             -             -
Sou           -            -            -            -            Sou        Sou        Suu         Sou           Sau           Sau

animals | marmot | Murmeltier | What whistles on the alp and sleeps all winter?
Murmolte      Murmolta     Murmelta     Murmolta     -            -          -          -           -             -             -
Mungg         -            -            -            -            -          Mungg      Mungg       Munk          -             -

animals | tomcat | Kater | What do you call a male cat?
Möudi         -            -            -            -            Möudi      Möudi      Mäudi       -             -             -
Rölel         -            -            -            -            -          -          -           Rölel         Röuel         Rölel
?             Moudi        -            Maudi        Rälli        -          -          -           -             -             -

plants | dandelion | Löwenzahn | Which yellow flower do children blow the seeds off?
Schwiiblueme  Schwiiblüema Schwiiblüema Schwiibluema Schwiibluema -          -          -           -             -             -
Söiblueme     -            -            -            -            Söiblueme  Söiblueme  Süüblueme   -             -             -
Chrottepösche -            -            -            -            -          -          -           Chrottepösche Chrottäpöschä Chrottepösche

plants | bilberry | Heidelbeere | Which berry turns your tongue blue?
Heite         Heite        Heite        Heiti        -            -          -          -           -             -             -
Heubeeri      -            -            -            -            Höibeeri   Heubeeri   Heubeeri    Heubeeri      Heuberi       Heubeeri

plants | pine cone | Tannzapfen | What falls from a fir, and is good for lighting fires?
Bääji         Bääji        Bääji        -            -            -          -          -           -             -             -
Zapfe         -            -            Zapfo        Zapfe        Zapfe      Zapfe      Zapfä       Zapfe         Zapfe         Zapfe

weather | spring | Frühling | Which season follows winter?
Langsi        Langsi       Langsi       Langsi       -            -          -          -           -             -             -
Uustag        -            -            Üüstag       Uustag       -          -          -           -             -             -
Früelig       -            -            -            -            Früelig    Früelig    Früälig     Früelig       Früelig       Früehlig

weather | avalanche | Lawine | What comes down the slope after heavy snow?
Loui          Lowwina      Lowwina      Louwena      Louena       Louene     Loui       Laui        Laui          Lawine        Lawine

weather | Tuesday | Dienstag | Which day follows Monday?
Ziischtig     Ziischtag    Ziischtag    Ziischtag    Ziischtag    Ziischtig  Ziischtig  Zischtig    Ziischtig     Ziischtig     Zischtig

people | girl | Mädchen | If a child isn't a boy, what is she?
Meitli        Meitja       Meitja       Meitji       Meitschi     Meitschi   Meitschi   Meitli      Meitli        Maitli        Mäitli

people | kiss | Kuss | What do you give a child at bedtime?
Müntschi      Muntschi     Muntschi     Mintschi     Müntschi     Müntschi   Müntschi   -           -             -             -
Schmutz       -            -            -            -            -          -          Schmutz     Schmutz       Schmützli     -
?             -            -            -            -            -          -          -           -             -             Chuss

people | hiccups | Schluckauf | What goes away if you hold your breath?
Gluggsi       Gluggsi      Gluggsi      Gluxi        Gluggsi      -          -          -           -             -             -
Hitzgi        -            -            -            -            Hitzgi     Hitzgi     Hitzger     Hitzgi        Hitzgi        Hitzgi
?             -            -            -            -            Glugsi     -          -           -             -             -

doing | to speak | sprechen | What are we doing now?
rede          redu         redu         redä         redä         rede       rede       redä        rede          rede          rede

doing | to cry | weinen | What does a child do when it has hurt itself?
flänne        flännu       flännu       flänne       flänne       -          -          -           -             -             -
gränne        -            -            -            -            gränne     gränne     -           -             -             -
brüele        -            -            -            -            -          -          -           -             brüele        brüälä
