Topped out on BLANK, at BLANK feet, with a flag and a fir tree.
Persons hurt: none.
The rivet that mattered most is therefore BLANK BLANK, which BLANK missed at BLANK on BLANK.
BLANK was heated for the BLANK floor at BLANK on BLANK.
Mr. Zeller observed that everyone near the spot looked up and wished for something over their heads.
Mr. Zeller paced off the scorch mark, nodded, and went back for his stock.
Brother Lemuel has taken the scorch mark as his text, and his soapbox to the scorch mark.
It struck Mr. Janko's grindstone and threw more sparks than he does.
Senator now sets off at the sound of my whistle, and Mr. Dooley follows on foot with the tongs.
I hired a boat and a magnet, and have recovered it, and a stove.
Split the soapbox, from which Brother Lemuel had just stepped down.
Mr. Gruber caught Mr. Whitlock coming out of the laundry, and got the price of a second oven and a motor van before the smile wore off.
There was no blood, Mr. Costa being an artist, but there is no mustache either.
It glanced off a girder and burned a neat hole in the hoarding, at the height of the eye.
Today she gave up her pitch and went in with a coal shovel and all her unsold bulbs.
