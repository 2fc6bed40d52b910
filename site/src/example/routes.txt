Depot: Vozovna

# The first route of a direction is its main one.
Direction: Sídliště Lesná
A:  Hlavní nádraží > Pivovar > Divadlo > Náměstí Míru > Gymnázium > U Mlýna > Nemocnice > Zimní stadion > Višňová > Koupaliště > Sídliště Lesná
AN: Hlavní nádraží ... Nemocnice
AS: Hlavní nádraží > Pivovar > Strojírny > Náměstí Míru ... Sídliště Lesná
AV: Hlavní nádraží ... U Mlýna > Vozovna
VA: Vozovna > U Mlýna ... Sídliště Lesná

Direction: Hlavní nádraží
B:  Sídliště Lesná ... Hlavní nádraží
NB: Nemocnice ... Hlavní nádraží
BS: Sídliště Lesná ... Náměstí Míru > Strojírny > Pivovar > Hlavní nádraží
BV: Sídliště Lesná ... U Mlýna > Vozovna
VB: Vozovna > U Mlýna ... Hlavní nádraží
