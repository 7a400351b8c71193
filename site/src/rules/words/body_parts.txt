ankle arm artery back belly bone brain calf cheek chest chin ear elbow eye eyebrow eyelid face
finger foot gum hair hand head heart heel hip jaw kidney knee knuckle leg lip liver lung mouth
muscle nail navel neck nerve nose nostril palm rib scalp shin skin skull sole spine stomach thigh
throat thumb toe tongue tonsil tooth torso vein waist wrist

abdomen aorta arch armpit beard biceps bladder blood bottom bowel breast brow cell colon cornea
cranium cuticle digit eardrum earlobe eyeball eyelash feet femur fibula fist flesh forearm gland
groin gullet gut instep iris joint kneecap lap larynx lash lens lid limb lobe marrow molar nape
organ ovary palate patella pelvis pinky pore pupil radius retina ribcage rump sinew sinus spleen
sternum teeth temple tendon thorax thyroid tibia toenail trachea trunk tummy ulna uterus uvula womb
