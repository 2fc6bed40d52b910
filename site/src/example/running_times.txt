Workdays                       4:00  6:30  8:30  14:00 19:00
Hlavní nádraží > Pivovar       2     3     2     3     2
Pivovar > Divadlo              2     2     2     3     1
Divadlo > Náměstí Míru         1     2     2     2     1
Náměstí Míru > Gymnázium       2
Gymnázium > U Mlýna            1
U Mlýna > Nemocnice            2     3     2     3     2
Nemocnice > Zimní stadion      2
Zimní stadion > Višňová        1
Višňová > Koupaliště           2
Koupaliště > Sídliště Lesná    1
Pivovar > Strojírny            3
Strojírny > Náměstí Míru       3
U Mlýna > Vozovna              4

Weekend
Hlavní nádraží > Pivovar       2
Pivovar > Divadlo              2
Divadlo > Náměstí Míru         1
Náměstí Míru > Gymnázium       2
Gymnázium > U Mlýna            1
U Mlýna > Nemocnice            2
Nemocnice > Zimní stadion      2
Zimní stadion > Višňová        1
Višňová > Koupaliště           2
Koupaliště > Sídliště Lesná    1
U Mlýna > Vozovna              4
