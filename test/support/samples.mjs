// The links of the rounds that the scripts share. site/src/samples.tests has the same ones.
export const quickWin = "charms-d6978237_0.2000.3000";
export const loss = "charms-d015c8f9_0.-1000.-2000_250.4450.0_300.4450.0";
export const potionsWin = "potions-dd186006_154.-1420.-950";
