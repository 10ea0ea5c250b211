Tālofa lava, Sina! | Hello, Sina! | Mele
ʻO ā mai ʻoe, Pita? | How are you, Pita? | Mele
Manuia, faʻafetai. | Fine, thank you. | Tavita
Faʻafetai lava, Pita. | Thank you very much, Pita. | Losa
ʻO ai lou igoa? | What is your name? | Tavita
ʻO Sina loʻu igoa. | My name is Sina. | Tavita
ʻO loʻu tinā lenei. | This is my mother. | Losa
E tele le fale. | The house is big. | Mele
ʻOu te fia ʻai. | I am hungry. | Ioane
ʻOu te alu i le āʻoga. | I go to school. | Losa
Tōfā soifua, Pita. | Goodbye, Pita. | Mele
ʻO loʻu uō le teine lenei. | This girl is my friend. | Losa
ʻO loʻu tamā ʻo le faiāʻoga. | My father is the teacher. | Tavita
ʻO loʻu tama lenei. | This is my father. | Ioane
ʻUa maʻi le pepe. | The baby is sick. | Losa
E lelei le ʻāiga o Pita. | Pita’s family is good. | Mele
Faʻamolemole, ʻaumai se vai. | Please bring some water. | Tavita
ʻIoe, ʻou te fia inu. | Yes, I am thirsty. | Losa
Leai, faʻafetai. ʻOu te lē fia ʻai. | No, thank you. I am not hungry. | Mele
'E te fia 'ai i se fa'i? | Would you like to eat a banana? | Ioane
ʻO loʻo ʻai e le teine le iʻa ma le talo. | The girl is eating the fish and the taro. | Tavita
ʻO loʻo i le fale maʻi loʻu tinā. | My mother is at the hospital. | Losa
ʻO fea lou nuʻu? | Where is your village? | Mele
ʻOu te nofo i Apia. | I live in Apia. | Ioane
Sā alu loʻu uō i le sami ananafi. | My friend went to the sea yesterday. | Tavita
ʻOu te alu i le lotu i le Aso Sā. | I go to church on Sunday. | Losa
Faʻafetai, manuia le aso! | Thank you, have a good day! | Mele
ʻUa vevela le lā. | The sun is hot. | Tavita
ʻUa sau loʻu aiga. | My family has come. | Ioane
Talofa, Pita! O a mai oe? | Hello, Pita! How are you? | Ioane
ʻO Malia loʻu uō. | Malia is my friend. | Losa
ʻUa moe le pusi. | The cat is asleep. | Mele
