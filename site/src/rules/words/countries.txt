austria belgium bolivia brazil canada chad chile china croatia cuba denmark ecuador egypt estonia
fiji finland france germany ghana greece haiti hungary iceland india iran iraq ireland israel italy
jamaica japan jordan kenya laos latvia libya mali malta mexico monaco morocco nepal nigeria norway
oman panama peru poland qatar romania russia serbia spain sudan sweden syria togo tonga tunisia
turkey uganda ukraine uruguay vietnam yemen zambia

albania algeria america andorra angola armenia bahamas bahrain belarus belize benin bhutan bosnia
britain brunei burma burundi comoros congo cyprus czechia england eritrea gabon gambia georgia
grenada guinea guyana holland korea kosovo kuwait lebanon lesotho liberia malawi moldova myanmar
namibia nauru niger palau rwanda samoa senegal somalia taiwan tuvalu vanuatu wales
