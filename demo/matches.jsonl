{"id":"m1","seats":[{"player":"vex","team":"red","party":"duo","place":1,"before":1480,"after":1500},{"player":"pal","team":"red","party":"duo","place":1,"before":1490,"after":1510},{"player":"sam","team":"red","place":1,"before":1470,"after":1490},{"player":"ann","team":"blue","place":2,"before":1484,"after":1464},{"player":"bo","team":"blue","place":2,"before":1450,"after":1430},{"player":"cy","team":"blue","place":2,"before":1506,"after":1486}]}
{"id":"m2","seats":[{"player":"ed","team":"red","place":1,"before":1450,"after":1468},{"player":"flo","team":"blue","place":2,"before":1420,"after":1402}]}
{"id":"m3","seats":[{"player":"ann","team":"red","place":1,"before":1464,"after":1485},{"player":"di","team":"blue","place":2,"before":1473,"after":1452}]}
{"id":"m4","seats":[{"player":"di","team":"red","place":1,"before":1452,"after":1473},{"player":"ed","team":"blue","place":2,"before":1468,"after":1447}]}
