{"layout":{"sites":[[75,{"piece":"office","links":[111]}],[49,{"piece":"office","links":[85]}],[290,{"piece":"office","links":[254]}],[339,{"piece":"office","links":[338]}],[453,{"piece":"office","links":[416]}],[93,{"piece":"office","links":[128]}],[174,{"piece":"office","links":[209]}],[464,{"piece":"office","links":[427]}],[587,{"piece":"office","links":[623]}],[835,{"piece":"office","links":[836]}],[954,{"piece":"office","links":[918]}],[814,{"piece":"office","links":[813]}],[225,{"piece":{"blower":"jade"},"links":[224,226,260]}],[313,{"piece":{"blower":"cobalt"},"links":[312,314,349]}],[735,{"piece":{"blower":"rose"},"links":[736,734]}],[224,{"piece":"tube","links":[225,223]}],[223,{"piece":"tube","links":[224,222]}],[222,{"piece":"tube","links":[223,221]}],[221,{"piece":"tube","links":[222,184,220]}],[184,{"piece":"tube","links":[221,148]}],[148,{"piece":"tube","links":[184,111]}],[111,{"piece":"tube","links":[148,75]}],[220,{"piece":"tube","links":[221,219]}],[219,{"piece":"tube","links":[220,254]}],[254,{"piece":"tube","links":[219,290]}],[312,{"piece":"tube","links":[313,311]}],[311,{"piece":"tube","links":[312,310,274]}],[310,{"piece":"tube","links":[311,309]}],[309,{"piece":"tube","links":[310,308,344]}],[308,{"piece":"tube","links":[309,307]}],[307,{"piece":"tube","links":[308,270]}],[226,{"piece":"tube","links":[225,227]}],[227,{"piece":"tube","links":[226,228,191]}],[228,{"piece":"tube","links":[227,229]}],[229,{"piece":"tube","links":[228,230,265]}],[230,{"piece":"tube","links":[229,231]}],[231,{"piece":"tube","links":[230,232]}],[232,{"piece":"tube","links":[231,233]}],[233,{"piece":"transfer_box","links":[232,234]}],[234,{"piece":"tube","links":[233,270]}],[270,{"piece":"tube","links":[234,307]}],[191,{"piece":"tube","links":[227,156]}],[156,{"piece":"tube","links":[191,120]}],[120,{"piece":"tube","links":[156,85]}],[85,{"piece":"tube","links":[120,49]}],[265,{"piece":"tube","links":[229,302]}],[302,{"piece":"tube","links":[265,338]}],[338,{"piece":"tube","links":[302,339]}],[274,{"piece":"tube","links":[311,238]}],[238,{"piece":"tube","links":[274,201]}],[201,{"piece":"tube","links":[238,165]}],[165,{"piece":"tube","links":[201,128]}],[128,{"piece":"tube","links":[165,93]}],[344,{"piece":"tube","links":[309,380]}],[380,{"piece":"tube","links":[344,416]}],[416,{"piece":"tube","links":[380,453]}],[314,{"piece":"tube","links":[313,315]}],[315,{"piece":"tube","links":[314,316]}],[316,{"piece":"tube","links":[315,280,317]}],[280,{"piece":"tube","links":[316,245]}],[245,{"piece":"tube","links":[280,209]}],[209,{"piece":"tube","links":[245,174]}],[317,{"piece":"tube","links":[316,318]}],[318,{"piece":"tube","links":[317,354]}],[354,{"piece":"tube","links":[318,391]}],[391,{"piece":"tube","links":[354,427]}],[427,{"piece":"tube","links":[391,464]}],[349,{"piece":"tube","links":[313,386]}],[386,{"piece":"tube","links":[349,421]}],[736,{"piece":"tube","links":[735,737]}],[737,{"piece":"tube","links":[736,738,773]}],[738,{"piece":"tube","links":[737,739]}],[739,{"piece":"tube","links":[738,740,775]}],[740,{"piece":"tube","links":[739,741]}],[741,{"piece":"tube","links":[740,705]}],[705,{"piece":"tube","links":[741,670]}],[670,{"piece":"tube","links":[705,634]}],[634,{"piece":"tube","links":[670,599]}],[599,{"piece":"tube","links":[634,563]}],[563,{"piece":"tube","links":[599,528]}],[528,{"piece":"transfer_box","links":[563,492]}],[492,{"piece":"tube","links":[528,457]}],[457,{"piece":"tube","links":[492,421]}],[421,{"piece":"tube","links":[457,386]}],[775,{"piece":"tube","links":[739,812]}],[812,{"piece":"tube","links":[775,813]}],[813,{"piece":"tube","links":[812,814]}],[773,{"piece":"tube","links":[737,810]}],[810,{"piece":"tube","links":[773,846]}],[846,{"piece":"tube","links":[810,883]}],[883,{"piece":"tube","links":[846,918]}],[918,{"piece":"tube","links":[883,954]}],[734,{"piece":"tube","links":[735,733]}],[733,{"piece":"tube","links":[734,732,696]}],[732,{"piece":"tube","links":[733,731]}],[731,{"piece":"tube","links":[732,730,766]}],[730,{"piece":"tube","links":[731,729]}],[729,{"piece":"tube","links":[730,692]}],[692,{"piece":"tube","links":[729,656]}],[656,{"piece":"tube","links":[692,619]}],[619,{"piece":"tube","links":[656,583]}],[583,{"piece":"tube","links":[619,546]}],[546,{"piece":"tube","links":[583,510]}],[510,{"piece":"tube","links":[546,473]}],[473,{"piece":"tube","links":[510,438]}],[438,{"piece":"tube","links":[473,402]}],[402,{"piece":"tube","links":[438,367]}],[367,{"piece":"transfer_box","links":[402,331]}],[331,{"piece":"tube","links":[367,296]}],[296,{"piece":"tube","links":[331,260]}],[260,{"piece":"tube","links":[296,225]}],[696,{"piece":"tube","links":[733,660]}],[660,{"piece":"tube","links":[696,623]}],[623,{"piece":"tube","links":[660,587]}],[766,{"piece":"tube","links":[731,802]}],[802,{"piece":"tube","links":[766,837]}],[837,{"piece":"tube","links":[802,836]}],[836,{"piece":"tube","links":[837,835]}]]},"has_engineer":false}